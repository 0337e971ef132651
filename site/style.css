@import "stet/look";

@palette { color: #d2452b; gray: warm }

:root {
  --font-heading: "Iowan Old Style", Palatino, Georgia, serif;
  --gutter: 1rem;
}

/* On a phone, the print sits between the heading and the controls. */
.studio {
  > header { padding: 1.25rem var(--gutter) 0.75rem }
  > header p { margin: 0.35rem 0 0; color: var(--muted-foreground) }

  h1 { margin: 0; font-size: 1.6rem; line-height: 1.15 }
}

.stage { display: contents }

.paper {
  position: relative;
  width: 100%;
  max-height: 80dvh;
  aspect-ratio: 6 / 5;
  overflow: hidden;
  background: var(--paper);
}

/* The zoomable centers a sheet from top to bottom, but not one that's narrower than its frame. */
.paper .print { margin-inline: auto }

/* Real paper lies on a gray that both the dark papers and the light ones stand out from. */
.desk { background: #85807a }
.desk .print { box-sizing: border-box; padding: 0.75rem }

/* The zoom buttons stand in a column, clear of the caption, and only show when they're of use. */
.paper div:has(> button) { display: flex; flex-direction: column-reverse }
.paper button { border: 1px solid var(--border); background: var(--background) }
.paper button:is(:disabled, [aria-disabled="true"]):not(:focus-visible) { opacity: 0 }

.stage-bar {
  display: flex;
  flex-wrap: wrap;
  align-items: center;
  gap: 0.5rem;
  padding: 0.75rem var(--gutter);
  border-top: 1px solid var(--border);
}

.stage-bar .buttons { display: flex; gap: 0.5rem }
.stage-bar .buttons button { padding-inline: 0.6rem }

.searching {
  position: absolute;
  inset: 0.75rem auto auto 1rem;
  margin: 0;
  padding-inline: 0.4rem;
  border-radius: var(--radius);
  background: var(--paper);
  /* Most searches are over too soon to be worth a mention. */
  animation: appear 200ms 200ms both;
}

@keyframes appear { from { opacity: 0 } }

/* In their usual corner, toasts would cover the buttons under the print. */
.toasts { --toasts-inset: 1rem 1rem auto auto }

.controls { display: flex; flex-direction: column; min-height: 0 }

.toolbar {
  display: flex;
  align-items: center;
  margin-inline: var(--gutter);
  border-bottom: 1px solid var(--border);

  [role="tablist"] { flex: 1; border: 0; box-shadow: none }
  [role="tab"] { font-size: 1rem }
}

.panel {
  display: grid;
  flex: 1;
  grid-template-columns: minmax(0, 1fr);
  grid-auto-rows: max-content;
  gap: 1rem;
  margin: 0;
  padding: 1rem var(--gutter);
}

.setting {
  display: grid;
  gap: 0.5rem;

  h2 { display: flex; justify-content: space-between; margin: 0; font: 600 0.875rem var(--font-sans) }
  h2 > * { color: var(--muted-foreground); font-weight: 400 }
  input, .segmented { width: 100% }
  .segmented button { flex: 1 }
  .hint { margin: 0 }
}

.hint { margin: 0.5rem 0 0; color: var(--muted-foreground); font-size: 0.8125rem }

/* The print stays in view while the controls scroll under it. */
@media (width < 32rem) and (height >= 38rem) {
  .paper { position: sticky; top: 0; z-index: 5 }

  /* That's the print's height. Unlike the window's width, a container's leaves out the scroll bar. */
  .studio { --pinned-height: calc(100cqw * 5 / 6) }
  .controls { container-type: inline-size }

  /* Or the browser would take a focused control that's under the print to be in view. */
  :is(.controls, .stage-bar) * { scroll-margin-top: calc(var(--pinned-height) + 0.5rem) }
}

/* On a wide screen, the print fills all that's to the right of the controls. */
@media (width >= 56rem) {
  :root { --gutter: 1.5rem }
  .studio { display: grid; height: 100dvh; grid-template: auto minmax(0, 1fr) / 26rem minmax(0, 1fr) }
  .stage {
    display: grid;
    grid-area: 1 / 2 / 3 / 3;
    grid-template: minmax(0, 1fr) auto / minmax(0, 1fr);
    border-left: 1px solid var(--border);
  }
  .paper { max-height: none; aspect-ratio: auto }
  .panel { --scroller-padding: 1rem; overflow-y: auto }
}

/* A printout is one page, with nothing on it but the print. */
.printout { display: none }

@page { margin: 0 }
@page a4-portrait { size: A4 portrait }
@page a4-landscape { size: A4 landscape }
@page a3-portrait { size: A3 portrait }
@page a3-landscape { size: A3 landscape }
@page letter-portrait { size: letter portrait }
@page letter-landscape { size: letter landscape }

@media print {
  body > :not(.printout) { display: none !important }

  /* A page's size is rounded to pixels, which mustn't shrink the print or spill it onto another. */
  .printout { display: block; height: 100vh; overflow: hidden }
  .printout .print { display: block; width: var(--width); height: var(--height); max-height: calc(100vh + 1px) }

  [data-page="any"] .print { width: 100%; height: 100vh }
  [data-page="a4-portrait"] { page: a4-portrait }
  [data-page="a4-landscape"] { page: a4-landscape }
  [data-page="a3-portrait"] { page: a3-portrait }
  [data-page="a3-landscape"] { page: a3-landscape }
  [data-page="letter-portrait"] { page: letter-portrait }
  [data-page="letter-landscape"] { page: letter-landscape }
}
