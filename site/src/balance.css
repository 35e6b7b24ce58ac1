svg { display: block; width: 100%; max-height: 10.5rem }

.stand { fill: #6f5b49 }
.pivot { fill: var(--straw) }
.beam { fill: none; stroke: #a98d6b; stroke-width: 4; stroke-linecap: round }
.tile { fill: #e6e4e0 }
.crease { fill: none; stroke: rgb(0 0 0 / 0.45); stroke-width: 0.13 }
