@import "stet/look";

@palette { color: #d2452b; gray: warm }

:root {
  --font-heading: "Iowan Old Style", Palatino, Georgia, serif;
  --gutter: 1.5rem;
}

/* On a phone, the print sits between the heading and the controls. */
.studio {
  display: grid;
  grid-template-columns: minmax(0, 1fr);

  > header { padding: 1.25rem var(--gutter) 0.75rem }
  > header p { margin: 0.35rem 0 0; color: var(--muted-foreground) }

  h1 { margin: 0; font-size: 1.6rem; line-height: 1.15 }
}

.stage {
  display: grid;
  grid-template: minmax(0, 1fr) auto / minmax(0, 1fr);
}

.paper { position: relative; aspect-ratio: 6 / 5; overflow: hidden }

/* On a wide screen, the print fills all that's to the right of the controls. */
@media (width >= 56rem) {
  .studio { height: 100dvh; grid-template: auto minmax(0, 1fr) / 26rem minmax(0, 1fr) }
  .stage { grid-area: 1 / 2 / 3 / 3; border-left: 1px solid var(--border) }
  .paper { aspect-ratio: auto }
}
