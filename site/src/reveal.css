.outcome { display: grid; gap: 0.6rem }

h2 { display: flex; flex-wrap: wrap; align-items: baseline; justify-content: space-between; gap: 0 0.75rem }
h2 small { color: var(--husk); font-family: var(--font-sans); font-size: 0.9rem; letter-spacing: 0 }
h2 b { color: var(--straw); font-size: 1.5rem }

.leave { align-self: center; margin-block: -0.5rem }

.lenses { display: grid; gap: 0.7rem; margin-top: 0.25rem; padding-top: 1.25rem; border-top: 1px solid var(--line) }

.segmented { display: flex; width: 100% }
.segmented button { flex: auto; padding-inline: 0.4rem }

.story { min-height: 4.2em; color: var(--husk); font-size: 0.92rem; line-height: 1.4 }

/* The next button takes the focus, so if it's pushed out of the window, the patio scrolls away. */
@media (max-width: 38rem), (orientation: portrait) {
  .outcome .uncounted { margin-top: -0.3rem; font-size: 0.85rem; line-height: 1.3 }
}
