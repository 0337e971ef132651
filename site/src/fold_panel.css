.count { display: flex; align-items: center; justify-content: space-between }
.count p { display: grid; margin: 0; text-align: center }
.count strong { font: 600 1.4rem/1.2 var(--font-heading) }
.count span { color: var(--muted-foreground) }
.count sup { line-height: 0 }

.rounds { display: grid; grid-template-columns: repeat(4, minmax(0, 1fr)); gap: 0.5rem }

.round {
  display: grid;
  gap: 0.4rem;
  grid-template-columns: minmax(0, 1fr);
  padding: 0.6rem 0.5rem 0.3rem;
  border: 1px solid transparent;
  border-radius: var(--radius);
  background: color-mix(in oklab, currentColor 8%, var(--background));
  transition: border-color 120ms;
}
.round:hover { border-color: currentColor }
.round.left { color: light-dark(#b5371f, #ff9d7d) }
.round.right { color: light-dark(#1c5ea0, #7cc6ff) }
.round span { display: flex; align-items: baseline; justify-content: space-between }
.round b { font-size: 0.7rem; letter-spacing: 0.06em; text-transform: uppercase }

svg { width: 100%; height: 3.25rem; overflow: visible }
polyline { fill: none; stroke: currentColor; stroke-linejoin: round; vector-effect: non-scaling-stroke }

.presets { display: grid; grid-template-columns: repeat(4, 1fr); gap: 0.5rem }
.presets button { gap: 0.3rem; padding-inline: 0 }
