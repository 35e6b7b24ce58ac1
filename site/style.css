@import "stet/look";

@palette { color: #e3b964; gray: warm }

:root {
  --font-heading: "Iowan Old Style", "Palatino Linotype", Palatino, Georgia, "Liberation Serif", serif;
  --radius: 10px;
  --roast: #1c1714;
  --tray: #29221d;
  --line: #453a32;
  --cream: #f4ecdf;
  --husk: #b9ab99;
  --straw: #e3b964;
  background: var(--roast);
}

body { background: var(--roast) }

h1, h2, h3, p { margin: 0 }

.page {
  /* The patio is as large as it can be while the whole game stays in the window. */
  --patio: clamp(min(17rem, 100dvh - 1rem), min(100dvh - 7rem, 100vw - 29rem), 68rem);
  display: grid;
  gap: 1rem;
  box-sizing: content-box;
  max-width: calc(var(--patio) + 26.5rem);
  margin-inline: auto;
  padding: 1rem 1.25rem 1.5rem;
  background: none;
  color: var(--cream);
}

.masthead {
  display: flex;
  align-items: center;
  justify-content: space-between;
  gap: 1rem;
  min-height: 3rem;
}

.masthead h1 { font-size: 1.6rem; font-weight: 600; white-space: nowrap }

.table {
  display: grid;
  grid-template-columns: var(--patio) minmax(0, 1fr);
  align-items: start;
  gap: 2.5rem;
}

.panel {
  position: relative;
  display: flex;
  flex-direction: column;
  justify-content: center;
  gap: 1.1rem;
  min-height: var(--patio);
}

h2 { font-family: var(--font-heading); font-size: 2.5rem; font-weight: 500; line-height: 1.1 }

.lead { color: var(--husk); font-size: 1.05rem; line-height: 1.5 }
.uncounted { color: var(--straw); font-size: 0.95rem; line-height: 1.4 }

button.go {
  width: 100%;
  min-height: 3rem;
  border: 0;
  background: var(--cream);
  color: var(--roast);
  font-size: 1.05rem;
  font-weight: 600;
}

button.go:hover:enabled { background: white }

@media (max-width: 38rem), (orientation: portrait) {
  .page {
    --patio: min(100vw - 1.5rem, 100dvh - 1rem, max(100dvh - 25rem, 21rem));
    max-width: var(--patio);
    gap: 0.5rem;
    padding: 0.25rem 0.75rem 1.5rem;
  }

  .masthead { flex-wrap: wrap; gap: 0.2rem 0.5rem; padding-top: 0.25rem }
  .masthead h1 { font-size: 1.3rem }
  .table { grid-template-columns: minmax(0, 1fr); gap: 0.9rem }
  .panel { min-height: 0; gap: 0.75rem }
  h2 { font-size: 1.5rem }
  .lead { font-size: 0.95rem }
}

/* On a phone that's held sideways, the patio stays in view while the controls scroll. */
@media (max-height: 30rem) and (orientation: landscape) {
  .page { gap: 0.25rem; padding-block: 0.125rem 0.25rem }
  .masthead { min-height: 0 }
  .masthead h1 { font-size: 1.3rem }
  .table { gap: 1.25rem }
  .table > :first-child { position: sticky; top: 0.5rem }
  h2 { font-size: 1.5rem }
}
