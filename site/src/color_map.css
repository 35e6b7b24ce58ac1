figure { margin: 0 }

svg { display: block; width: 100%; max-height: 29dvh; border-radius: var(--radius); background: var(--tray) }

.dot { transition: opacity 300ms }
.faint { opacity: 0.12 }

line { stroke: white; stroke-width: 1.5 }
.truth { fill: white; stroke: var(--tray) }
.yours { fill: none; stroke: white; stroke-width: 2.5 }

figcaption {
  display: flex;
  justify-content: center;
  gap: 1.25rem;
  margin-top: 0.4rem;
  color: var(--husk);
  font-size: 0.8rem;
}

figcaption span { display: flex; align-items: center; gap: 0.4rem }
figcaption span::before { content: ""; border: 2px solid white; border-radius: 50% }
.key-truth::before { width: 0.55rem; height: 0.55rem; background: white }
.key-yours::before { width: 0.9rem; height: 0.9rem }
