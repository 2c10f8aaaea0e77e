.handle {
  position: absolute;
  top: 50%;
  z-index: 1;
  display: grid;
  place-items: center;
  width: 1.9rem;
  height: 1.9rem;
  border: 2px solid var(--foreground);
  border-radius: 50%;
  background: var(--card);
  box-shadow: 0 1px 4px #0005;
  translate: -50% -50%;
  cursor: grab;
  touch-action: none;
  user-select: none;
  transition: left 0.25s, scale 0.15s;
}

/* A finger gets a larger target than the one that's drawn. */
.handle::before { content: ""; position: absolute; inset: -0.5rem }

.handle:hover, .held { scale: 1.12 }
.held { cursor: grabbing }

@media print {
  .handle { display: none }
}
