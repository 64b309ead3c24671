@import "stet/look";

@palette { color: #0b6e75; gray: warm }

:root {
  --font-heading: "Iowan Old Style", "Palatino Linotype", Charter, Georgia, serif;
  --paper: light-dark(#f6f1e7, #14110f);
  --sheet: light-dark(#fffdf9, #1f1b18);
  --lagoon: light-dark(#0b6e75, #5fd0d4);
  --sand: light-dark(#f8dc9f, #5c4517);
  --sand-edge: light-dark(#b97f14, #cf9d3d);
  --focus-wash: light-dark(#f1ece2, #2e2924);
  --plum: light-dark(#7038a0, #d3aef5);
  --coral: light-dark(#b93d27, #ff9078);
}

html, body { background: var(--paper) }

/* The frame */

main {
  display: grid;
  grid-template-columns: minmax(0, 1fr);
  gap: 1rem;
  max-width: 82rem;
  margin-inline: auto;
  padding: 1rem clamp(0.75rem, 2vw, 1.5rem) 3rem;
}

h1 { font-size: 1.75rem }
h2 { font-size: 1rem }
h2 small { font-size: 0.8125rem; font-weight: 400 }
.hint { color: var(--muted-foreground); font-size: 0.8125rem }
.row { --gap: 0.375rem }
textarea { max-height: 12rem }

.masthead, .panel > header {
  display: flex;
  flex-wrap: wrap;
  align-items: center;
  justify-content: space-between;
  gap: 0.5rem 1rem;
  min-height: 2rem;
}

.panel h2, .panel p { margin: 0 }

.panel {
  --background: var(--sheet);
  display: flex;
  flex-direction: column;
  gap: 0.625rem;
  min-width: 0;
  padding: 0.875rem 1rem;
  border: 1px solid var(--border);
  border-radius: 0.75rem;
  background: var(--sheet);
  overflow-wrap: break-word;
}

.pair {
  display: grid;
  grid-template-columns: repeat(auto-fit, minmax(min(29rem, 100%), 1fr));
  gap: 1rem;
}

.details { display: grid; grid-template: auto 1fr / minmax(0, 1fr); gap: 1rem }

#band { justify-content: space-between }

.problems { display: grid; gap: 0.5rem; max-height: 24rem; margin: 0; padding: 0; overflow: auto; list-style: none }

.problems li {
  margin: 0;
  padding: 0.625rem 0.75rem;
  border-inline-start: 3px solid var(--coral);
  background: color-mix(in srgb, var(--coral) 9%, var(--sheet));
  overflow-wrap: anywhere;
}

.summary { font-family: var(--font-heading); font-size: 1.0625rem; line-height: 1.45 }
td.estimate { color: var(--lagoon); font-weight: 700 }
.method { gap: 0.875rem }
.method p { max-width: 44rem; line-height: 1.55 }

/* Charts */

.chart { display: block; width: 100%; user-select: none; overflow: visible }
.chart text { font-size: 13px; fill: var(--muted-foreground) }
.chart .axis-title { font-weight: 600; fill: var(--foreground) }
.chart .grid { stroke: var(--border) }
.equality { stroke: var(--muted-foreground); stroke-dasharray: 4 4 }
.gap { fill: var(--lagoon); opacity: 0.07 }
.room { fill: var(--sand); stroke: var(--sand-edge); stroke-width: 0.75; stroke-linejoin: round }
.rope { fill: none; stroke: var(--lagoon); stroke-width: 2.25; stroke-linejoin: round }
.pin { fill: var(--foreground); pointer-events: none }
.grip { fill: none; stroke: transparent; stroke-linejoin: round; cursor: grab }
.piece:has(.grip:hover) .rope { stroke-width: 3.25 }
.dragging, .dragging .grip { cursor: grabbing }
.handle { fill: var(--sheet); stroke: var(--lagoon); stroke-width: 2; pointer-events: none }
.handle:focus-visible { fill: var(--lagoon) }
.in-focus { fill: var(--focus-wash) }
.earners { fill: color-mix(in srgb, var(--lagoon) 45%, var(--sheet)); stroke: var(--lagoon) }
.poor { fill: var(--coral) }
.poverty-line { stroke: var(--coral); stroke-width: 1.5; stroke-dasharray: 5 3 }
.chart .poverty-label { fill: var(--coral); stroke: var(--sheet); stroke-width: 3; paint-order: stroke }
.chart .assumed { fill: none; stroke: var(--plum); stroke-dasharray: 3 3 }
.cut-off .assumed { stroke-width: 2 }
.cut-off .halo { stroke: var(--sheet); stroke-width: 2 }
.cut-off .handle { stroke: var(--plum) }
.cut-off .handle:focus-visible { fill: var(--plum) }
.chart .cut-off text { fill: var(--plum); stroke: var(--sheet); stroke-width: 9; stroke-linejoin: round; paint-order: stroke }

figure { position: relative; margin: 0 }

.legend {
  position: absolute;
  inset: 5% auto auto 14%;
  display: grid;
  gap: 0.25rem;
  margin: 0;
  padding: 0.5rem 0.75rem;
  border: 1px solid var(--border);
  border-radius: 0.5rem;
  background: var(--sheet);
  font-size: 0.8125rem;
  pointer-events: none;
}

.legend li { display: flex; align-items: center; gap: 0.5rem; margin: 0 }
.key { width: 1.125rem; height: 0.625rem }
.key-pin { background: radial-gradient(circle, var(--foreground) 4px, transparent 4.5px) }
.key-rope { height: 3px; background: var(--lagoon) }
.key-poor { height: 6px; background: var(--coral) }
.key-assumed { height: 0; border-top: 2px dashed var(--plum) }
.key-focus { background: var(--focus-wash) }
.key-room { border: 1px solid var(--sand-edge); background: var(--sand) }

/* A chart's text shrinks with the chart, so it starts larger on a phone. */
@media (width < 32rem) {
  .chart text { font-size: 18px }
  .chart .axis-title { font-size: 16px }
  .legend { position: static; display: flex; flex-wrap: wrap; gap: 0 1rem; padding: 0.5rem 0 0; border: 0 }
}
