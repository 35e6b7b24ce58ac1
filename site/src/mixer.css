.mixer { display: grid; gap: 1.1rem; max-width: none }

.pad { position: relative; cursor: crosshair; touch-action: none; user-select: none }

.pad canvas { display: block; width: 100%; height: clamp(8rem, 36dvh, 20rem); border-radius: var(--radius) }

.thumb {
  position: absolute;
  width: 1.5rem;
  height: 1.5rem;
  translate: -50% 50%;
  border: 3px solid white;
  border-radius: 50%;
  box-shadow: 0 0 0 1px rgb(0 0 0 / 0.5), inset 0 0 0 1px rgb(0 0 0 / 0.3);
  pointer-events: none;
}

.slider {
  display: grid;
  grid-template-columns: 2.8rem minmax(0, 1fr) 2.8rem;
  align-items: center;
  gap: 0.5rem;
  color: var(--husk);
  font-size: 0.9rem;
}

.slider span:last-child { text-align: end }

.slider input {
  appearance: none;
  width: 100%;
  height: 1.5rem;
  min-height: 0;
  border-radius: 1rem;
  background: linear-gradient(to right in oklab, var(--from), var(--to));
  cursor: pointer;
}

.slider input::-webkit-slider-thumb {
  appearance: none;
  width: 1.5rem;
  height: 1.5rem;
  border: 3px solid white;
  border-radius: 50%;
  box-shadow: 0 0 0 1px rgb(0 0 0 / 0.5);
}

.slider input::-moz-range-thumb {
  box-sizing: border-box;
  width: 1.5rem;
  height: 1.5rem;
  border: 3px solid white;
  border-radius: 50%;
  background: none;
}

@media (max-width: 38rem), (orientation: portrait) {
  .mixer { gap: 0.7rem }
  .pad canvas { height: 7.5rem }
}

/* On a phone that's held sideways, the pad gives way, so that the controls are no taller than the patio. */
@media (max-height: 30rem) and (orientation: landscape) {
  .mixer { gap: 0.5rem }
  .pad canvas { height: clamp(4rem, var(--patio) - 10rem, 36dvh) }
}
