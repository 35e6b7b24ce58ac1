<svg xmlns="http://www.w3.org/2000/svg" viewBox="-13 -13 26 26">
  <g transform="rotate(25)">
    <path d="M0 -12 A9.4 12 0 0 0 0 12 C-3 4 3 -4 0 -12" fill="#9fae6c"/>
    <path d="M0 -12 A9.4 12 0 0 1 0 12 C-3 4 3 -4 0 -12" fill="#a3713d"/>
    <path d="M0 11 C-2.6 4 2.6 -4 0 -11" fill="none" stroke="#3b2c1a" stroke-width="1.5" stroke-linecap="round"/>
  </g>
</svg>
