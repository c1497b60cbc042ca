.turntable {
  display: grid;
  place-items: center;
  background: radial-gradient(90% 90% at 50% 35%, light-dark(#fdfaf4, #3a342f), light-dark(#ebe2d4, #211d1a));
}

canvas {
  position: absolute;
  inset: 0;
  width: 100%;
  height: 100%;
  border-radius: inherit;
  outline-offset: -2px;
  cursor: grab;
  touch-action: pan-y;
}

canvas:active { cursor: grabbing; }
p { padding: 1rem; text-align: center; }

.switches {
  position: absolute;
  inset: auto 1rem 0.6rem;
  display: flex;
  justify-content: space-between;
  pointer-events: none;
}

label { font-size: 0.8rem; pointer-events: auto; }
