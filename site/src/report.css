.report { display: grid; gap: 1.75rem; padding-top: 1rem }

.report > header { display: flex; flex-wrap: wrap; align-items: center; justify-content: space-between; gap: 1rem 2rem }
.report > header > div { display: grid; flex: 1 1 24rem; gap: 0.5rem }
.report > header .go { flex: 0 1 14rem }

h2:focus { outline: none }

.cards { display: grid; grid-template-columns: repeat(4, minmax(0, 1fr)); gap: 1rem }

article {
  --tone: var(--husk);
  display: grid;
  align-content: start;
  gap: 0.5rem;
  padding: 1rem;
  border: 1px solid var(--line);
  border-radius: var(--radius);
  background: var(--tray);
}

.verdict-blamed { --tone: #f0a060; border-color: var(--tone) }
.verdict-suspected { --tone: var(--straw) }
.verdict-even { --tone: #a9c583 }

article header { display: flex; flex-wrap: wrap; align-items: baseline; justify-content: space-between; gap: 0 0.5rem }
h3 { font-family: var(--font-heading); font-size: 1.3rem; font-weight: 500 }
.verdict { color: var(--tone); font-size: 0.85rem; font-weight: 600 }
article p { color: var(--husk); font-size: 0.92rem; line-height: 1.4 }

.gauge { position: relative; height: 0.5rem; margin-top: 0.6rem; border-radius: 1rem; background: var(--line) }
.gauge::after { content: ""; position: absolute; inset: -0.3rem calc(50% - 1px); background: var(--cream) }
.range { position: absolute; inset-block: 0; border-radius: 1rem; background: var(--tone); opacity: 0.5 }

.estimate {
  position: absolute;
  top: 50%;
  width: 0.9rem;
  height: 0.9rem;
  translate: -50% -50%;
  border-radius: 50%;
  background: var(--tone);
}

.ends { display: grid; grid-template-columns: 1fr auto 1fr; font-size: 0.78rem }
.ends span:last-child { text-align: end }

details p { max-width: 44rem; margin-top: 0.75rem; color: var(--husk); line-height: 1.5 }

@media (max-width: 62rem), (max-height: 34rem), (orientation: portrait) {
  .cards { grid-template-columns: repeat(2, minmax(0, 1fr)); gap: 0.6rem }
}

@media (max-width: 38rem), (orientation: portrait) {
  .report { gap: 1.25rem; padding-top: 0.25rem }
  .report > header .go { flex-grow: 1 }
  article { padding: 0.7rem }
  article header { flex-direction: column }
  .ends { font-size: 0.7rem }
}
