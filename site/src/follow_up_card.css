.follow-ups { display: grid; gap: 0.5rem; margin-top: 0.25rem; padding-top: 0.75rem; border-top: 1px solid var(--line) }

h4 { margin: 0; font-family: var(--font-heading); font-size: 1.05rem; font-weight: 500 }

ol { display: grid; gap: 0.5rem; margin: 0; padding-inline-start: 1.2rem }
li, .offer { margin: 0; color: var(--husk); font-size: 0.85rem; line-height: 1.4 }
.offer:empty { display: none }

b { display: block; font-weight: 600 }
.pull b { color: #f0a060 }
.no-pull b { color: #a9c583 }

button { height: auto; padding: 0.4rem 0.5rem; border: 1px solid #6f5b49; white-space: normal }
