.progress { display: flex; flex-wrap: wrap; align-items: center; justify-content: end; gap: 0 0.75rem; margin-inline-start: auto }
.count { color: var(--husk); font-size: 0.9rem; white-space: nowrap }
.pips { display: flex; gap: 0.35rem }

.pip { width: 0.75rem; height: 1rem; rotate: 20deg; border: 1px solid #6f5b49; border-radius: 50% }
.pip.current { border-color: var(--cream) }
.pip.filled { border: 0; background-image: linear-gradient(90deg, transparent 44%, rgb(0 0 0 / 0.45) 0 56%, transparent 0) }

.history { display: grid; gap: 0.75rem }
.history header { display: flex; flex-wrap: wrap; align-items: baseline; gap: 0.25rem 1rem }
.history header button { margin-inline-start: auto }
.history h3 { font-family: var(--font-heading); font-size: 1.3rem; font-weight: 500 }
.history p { color: var(--husk); font-size: 0.9rem }

ol { display: grid; grid-template-columns: repeat(auto-fill, minmax(2.3rem, 1fr)); gap: 0.5rem 0.4rem; margin: 0; padding: 0; list-style: none }
li { display: grid; gap: 0.2rem; margin: 0; font-size: 0.8rem; text-align: center }
li svg { width: 100% }
.crease { fill: none; stroke: rgb(0 0 0 / 0.45); stroke-width: 0.9; stroke-linecap: round }

@media (max-width: 38rem), (orientation: portrait) {
  .progress { order: 1; flex-basis: 100%; justify-content: space-between; gap: 0 }
  .history header p { order: 1; flex-basis: 100% }
}
