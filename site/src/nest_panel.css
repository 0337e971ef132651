.winners :global(table) { width: 100%; min-width: 0 }
.winners :global(:is(th, td)) { padding-inline: 0.4rem }
.winners :global(tr:has([aria-pressed="true"])) {
  --row-background: color-mix(in oklab, var(--primary) 14%, var(--background));
}

.row-link { display: inline-flex; align-items: center; gap: 0.5rem }
.row-link i { width: 0.9rem; height: 0.9rem; border-radius: 50% }

.lost { display: grid; gap: 0.5rem; font-size: 0.8125rem }
.lost p { margin: 0 }
/* An empty row would double the gap. */
.lost:empty { position: absolute }

/* The button stays in view under a long table, and a focused row stays clear of it. */
.winners { display: flex; flex-direction: column }
.turn-down {
  position: sticky;
  bottom: calc(-1 * var(--scroller-padding, 0px));
  z-index: 3;
  display: grid;
  margin: -0.5rem -0.625rem;
  padding: 0.5rem 0.625rem;
  background: var(--background);
}
.winners:has(.turn-down) .row-link { scroll-margin-bottom: 4rem }

.ruled-out { display: flex; align-items: center; justify-content: space-between; gap: 0.5rem }
.ruled-out p { margin: 0; font-size: 0.8125rem }
.ruled-out:not(:has(button)) { position: absolute }
