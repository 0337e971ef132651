.winners :global(table) { width: 100%; min-width: 0 }
.winners :global(:is(th, td)) { padding-inline: 0.4rem }
.winners :global(tr:has([aria-pressed="true"])) {
  --row-background: color-mix(in oklab, var(--primary) 14%, var(--background));
}

.row-link { display: inline-flex; align-items: center; gap: 0.5rem }
.row-link i { width: 0.9rem; height: 0.9rem; border-radius: 50% }

.lost { display: grid; gap: 0.5rem; font-size: 0.8125rem }
.lost p { margin: 0 }
/* An empty row would double the gap. */
.lost:empty { position: absolute }
