.stage { position: relative; max-width: var(--patio); container-type: inline-size }

canvas {
  display: block;
  width: 100%;
  aspect-ratio: 1;
  border-radius: 2%;
  box-shadow: 0 1rem 3rem rgb(0 0 0 / 0.45);
}

.labels span {
  position: absolute;
  color: #4d443c;
  font-family: var(--font-heading);
  font-size: max(2.6cqw, 0.7rem);
  font-style: italic;
  line-height: 1.15;
  animation: appear 400ms;
}

.top { top: 2.5% }
.bottom { bottom: 2.5% }
.left { left: 3% }
.right { right: 3%; text-align: right }

.half { top: 60.8% }
.truth { right: 51.2% }
.yours { left: 51.2% }

@keyframes appear { from { opacity: 0 } }
