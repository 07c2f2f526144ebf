/* The square is in the middle of the picture, and app.css works out its size. */
.stones {
  position: absolute;
  top: 50%;
  left: 50%;
  translate: -50% -50%;
  width: var(--square-size);
  aspect-ratio: 1;
  display: grid;
  grid-template: repeat(7, 1fr) / repeat(7, 1fr);
  user-select: none;
  touch-action: pinch-zoom;
}

button {
  width: auto;
  height: auto;
  min-width: 0;
  min-height: 0;
  padding: 0;
  border-radius: 8%;
  background: none;
  cursor: pointer;
}

button.unswept { cursor: not-allowed }
button:focus-visible { outline: 3px solid var(--ink); outline-offset: 0 }
