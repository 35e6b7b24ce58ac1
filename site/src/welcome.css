ol { display: grid; gap: 0.9rem; margin: 0.6rem 0 0; padding-inline-start: 1.6rem; color: var(--husk); line-height: 1.45 }
li { margin: 0; padding-inline-start: 0.3rem }
li::marker { color: var(--straw); font-family: var(--font-heading); font-size: 1.2rem }
b { color: var(--cream) }
