.workbench {
  position: absolute;
  inset: 0;
  outline-offset: -3px;
  cursor: grab;
  touch-action: none;
  user-select: none;
}
.workbench:active { cursor: grabbing }
.workbench :global(svg) { width: 100%; height: 100% }

.instructions { flex: 1 1 100%; margin: 0 }
.verdict { display: grid; flex: 1 1 15rem; margin: 0 }

/* The usual look of a pressed button is too like that of one under the pointer. */
button[aria-pressed="true"] { background: var(--foreground); color: var(--background) }
