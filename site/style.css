@import "stet/look";

@palette { color: #1f4a8a; gray: neutral }

:root {
  --radius: 7px;
  --font-heading: "Iowan Old Style", "Palatino Linotype", Charter, Georgia, serif;
  --code-font: ui-monospace, "SF Mono", Menlo, Consolas, "DejaVu Sans Mono", monospace;
  --paper: light-dark(#f6f3ec, #11151c);
  --sheet: light-dark(#fff, #1a202a);
  --background: var(--sheet);
  --track: light-dark(#e9e5db, #2b3340);
  --navy: #12284b;
  --vacation: light-dark(#0b7a6e, #4fd1bd);
  --business: light-dark(#b0500a, #f5a85a);
  --blocked: light-dark(#b92333, #ff8a92);
}

.vacation { --kind: var(--vacation); }
.business { --kind: var(--business); }

html, body { background: var(--paper); }
main, .masthead > div { max-width: 88rem; margin-inline: auto; padding-inline: clamp(0.6rem, 2vw, 1.5rem); }
main { padding-block: 1.25rem 3rem; }

.masthead { background: var(--navy); color: #fff; }
.masthead > div { display: flex; flex-wrap: wrap; align-items: center; gap: 0 0.9rem; }
.masthead > div > svg { width: 1.9rem; height: 1.9rem; color: #f3c36b; }
.masthead hgroup { display: block; flex: 1; min-width: 14rem; padding-block: 0.75rem; }
.masthead h1 { margin: 0; font-size: 1.3rem; }
.masthead p { margin: 0; color: #b9c8e2; overflow-wrap: anywhere; }
.masthead [role=tablist] { align-self: end; gap: 0.25rem; margin: 0; padding: 0; border: 0; box-shadow: none; }
.masthead [role=tab] { margin: 0; padding: 0.7rem 1.1rem; border: 0; border-radius: 9px 9px 0 0; box-shadow: none; color: #d3def1; outline-offset: -3px; }
.masthead [role=tab]:hover { color: #fff; }
.masthead [role=tab][aria-selected=true] { background: var(--paper); color: var(--foreground); }
@media (max-width: 480px) {
  .masthead [role=tablist] { gap: 0; }
  .masthead [role=tab] { padding-inline: 0.5rem; }
}
main > [role=tabpanel] { margin: 0; padding: 0; }

.panel {
  display: grid; grid-template-columns: minmax(0, 1fr); gap: 1.1rem; padding: clamp(0.8rem, 2vw, 1.35rem);
  border: 1px solid var(--border); border-radius: 12px; background: var(--sheet);
}
.panel > header { display: flex; flex-wrap: wrap; justify-content: space-between; align-items: center; gap: 0.6rem 1rem; }
.panel > header > hgroup { flex: 1 1 18rem; }
.panel > header p { margin: 0; color: var(--muted-foreground); }
h2 { margin: 0; font: 700 1.3rem/1.25 var(--font-heading); }
h3 {
  margin: 0; font: 650 0.72rem var(--font-sans); letter-spacing: 0.07em; text-transform: uppercase;
  color: var(--muted-foreground);
}

/* The lists have to fit at every width. Typed text may have no space to wrap at, so it can break
   anywhere, and the least width keeps that from splitting ordinary words. */
.panel td.wrap { overflow-wrap: anywhere; }
@media (width > 48rem) {
  .panel :is(th + th, td + td) { padding-inline-start: 0.5rem; }
  .panel td.wrap { min-width: 7.25rem; padding-block: 0.5rem; }
}

/* The data table makes its own cards up to 48rem. A list with many columns needs them for longer, and
   its header becomes a row of the buttons that sort. */
@media (48rem < width < 64rem) {
  .panel .many-columns :is(table, thead, tbody) { display: block; width: auto; min-width: 0; }
  .panel .many-columns tr { display: grid; grid-template-columns: repeat(4, minmax(0, 1fr)); gap: 0.5rem 1rem; position: relative; padding-block: 0.75rem; border-bottom: 1px solid var(--border); }
  .panel .many-columns :is(th, td) { display: block; width: auto; min-width: 0; height: auto; padding: 0; border: 0; box-shadow: none; line-height: 1.45; text-align: start; white-space: normal; }
  .panel .many-columns .badge { margin: 0; }
  .panel .many-columns thead tr { display: flex; flex-wrap: wrap; align-items: center; padding-top: 0; }
  .panel .many-columns thead tr::before { content: "Sort by"; color: var(--muted-foreground); }
  .panel .many-columns th:not(:has(button)), .panel .many-columns td:empty { display: none; }
  .panel .many-columns td[data-label]:not(.table-actions)::before { content: attr(data-label); display: block; font-size: 0.8rem; color: var(--muted-foreground); }
  .panel .many-columns td:is([data-label=Restrictions], [data-label=Reason]) { grid-column: span 2; }
  .panel .many-columns td[colspan] { grid-column: 1 / -1; }
  .panel .many-columns td.table-actions { position: absolute; top: 0.5rem; right: 0; }
}

/* The question before a restore names a route, which may have no space to wrap at. */
dialog.confirm p { margin-top: 0.5rem; overflow-wrap: anywhere; }

/* A dialog whose body scrolls above a row of buttons that stays in sight. */
dialog.sheet-dialog { display: flex; flex-direction: column; gap: 0; width: min(62rem, 96vw); max-width: none; max-height: 94dvh; padding: 0; overflow: hidden; background: var(--sheet); }
dialog.sheet-dialog.narrow { width: min(29rem, 96vw); }
.sheet-dialog > * { margin: 0; }
.sheet-body { padding: clamp(0.9rem, 3vw, 2rem); overflow-y: auto; outline: none; }
.sheet-foot {
  display: flex; flex-flow: row wrap; flex: none; justify-content: end; align-items: end; gap: 0.6rem; max-width: none;
  padding: 0.85rem clamp(0.9rem, 3vw, 2rem); border-top: 1px solid var(--border); background: var(--paper);
}
.sheet-foot label { flex: 1 1 9rem; }
.sheet-foot .grow { flex: 3 1 14rem; }
.sheet-foot button { align-self: end; }
.sheet-foot p { align-self: center; margin: 0; }
.refusal { flex-basis: 100%; font-weight: 600; color: var(--blocked); }

@media print {
  html, body { background: none; }
  dialog.sheet-dialog { display: block; width: auto; max-height: none; overflow: visible; }
  .sheet-body { padding: 0; overflow: visible; }
  .sheet-foot { display: none; }
}
