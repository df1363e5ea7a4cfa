.lead { gap: 0; width: 13rem; font-size: 0.85rem; }
.chart { --height: 14.5rem; display: grid; grid-template-columns: 3.7rem minmax(0, 1fr); font-size: 0.75rem; color: var(--muted-foreground); }
.scroller { overflow-x: auto; padding: 3px; }
svg { display: block; width: 100%; height: var(--height); overflow: visible; cursor: crosshair; outline-offset: 1px; }
.stay-axis { position: relative; height: var(--height); margin-top: 3px; }
.stay-axis span { position: absolute; right: 0.35rem; translate: 0 50%; white-space: nowrap; }
.date-axis { position: relative; height: 1.4rem; }
.date-axis span { position: absolute; padding: 0.25rem 0 0 0.25rem; border-left: 1px solid var(--input); line-height: 1.2; white-space: nowrap; }

.saves { color: var(--vacation); }
.only-fare { color: light-dark(#d9a520, #c9a43e); }
.no-saving { color: light-dark(#5b5fc7, #9a9df5); }
.closed { color: var(--track); }
.too-late { color: light-dark(#b9b3a5, #0c0f14); }
.leak { color: light-dark(#d9560b, #ff9a3d); }
path { fill: currentColor; vector-effect: non-scaling-stroke; }
path.leak { stroke: currentColor; stroke-width: 6px; stroke-linecap: round; }
path.halo { stroke: var(--sheet); stroke-width: 8.5px; }
@media (max-width: 600px) {
  path.leak { stroke-width: 3.5px; }
  path.halo { stroke-width: 5px; }
}
path.picked { fill: none; stroke: var(--foreground); stroke-width: 2px; }

ul { display: flex; flex-wrap: wrap; margin: 0; padding: 0; list-style: none; }
li, p { margin: 0; }
.legend { gap: 0.25rem 1rem; margin-top: -0.5rem; font-size: 0.82rem; }
.legend li { display: flex; align-items: center; gap: 0.35rem; }
.legend i { width: 0.75rem; height: 0.75rem; border-radius: 2px; background: currentColor; }
.legend i.leak { width: 0.5rem; height: 0.5rem; border-radius: 50%; }

.prices { display: grid; gap: 0.5rem; padding: 0.7rem 0.85rem; border-radius: var(--radius); background: var(--paper); }
.prices ul { gap: 0.35rem; }
.prices li { padding: 0.2rem 0.5rem; border: 1px solid var(--border); border-radius: 5px; background: var(--sheet); font: 0.78rem/1.5 var(--code-font); }
.prices .proposed { border-color: var(--vacation); background: var(--vacation); color: var(--sheet); }
.prices .refused { border-color: currentColor; font-family: var(--font-sans); color: var(--blocked); }
