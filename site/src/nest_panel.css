.winners :global(table) { width: 100%; min-width: 0 }
.winners :global(:is(th, td)) { padding-inline: 0.4rem }
.winners :global(tr:has([aria-pressed="true"])) {
  --row-background: color-mix(in oklab, var(--primary) 14%, var(--background));
}

.row-link { display: inline-flex; align-items: center; gap: 0.5rem }
.row-link i { width: 0.9rem; height: 0.9rem; border-radius: 50% }

.lost { display: grid; gap: 0.5rem; font-size: 0.8125rem }
.lost p { margin: 0 }
/* An empty row would double the gap. */
.lost:empty { position: absolute }
/* Above the table, a line that Not this one brings could push the picked row out of sight. */
.lost.below { order: 1 }

/* The heading stays in view above a long table. It's as tall with Not this one as without, so a
   pick neither moves a row nor covers one. */
.winners { --heading-height: 2.25rem; display: flex; flex-direction: column }
@media (pointer: coarse) { .winners { --heading-height: 3.25rem } }

.heading {
  position: sticky;
  top: calc(var(--pinned-height, 0px) - var(--scroller-padding, 0px));
  z-index: 3;
  display: flex;
  gap: 1rem;
  height: var(--heading-height);
  margin: -0.75rem -0.625rem -0.5rem;
  padding: 0.25rem 0.625rem;
  background: var(--background);
}
.heading h2 { align-self: center }
.heading h2:only-child { flex: 1 }
.turn-down button { height: 100%; min-height: 0 }

/* A row that's scrolled into view stays clear of the heading, which never needs scrolling to. */
.row-link { scroll-margin-block: calc(var(--pinned-height, 0px) + var(--heading-height) + 0.25rem) 0.25rem }
.heading * { scroll-margin-top: 0 }

.ruled-out { display: flex; align-items: center; justify-content: space-between; gap: 0.5rem }
.ruled-out p { margin: 0; font-size: 0.8125rem }
.ruled-out:not(:has(button)) { position: absolute }
