.record { display: grid; grid-template-columns: minmax(0, 1fr); gap: 1.4rem; }
header { display: flex; flex-wrap: wrap; justify-content: space-between; align-items: center; gap: 0.75rem 1.5rem; padding-bottom: 1rem; border-bottom: 3px double var(--input); }
hgroup { flex: 1 1 20rem; min-width: 0; overflow-wrap: anywhere; }
h2 { font-size: 1.7rem; }
section { display: grid; grid-template-columns: minmax(0, 1fr); gap: 0.45rem; }
h3 { break-after: avoid; }
p, ul, li { margin: 0; }
.terms { color: var(--foreground); }
.headline { font-size: 1.1rem; font-weight: 600; }
.switchers { display: grid; grid-template-columns: repeat(auto-fill, minmax(min(26rem, 100%), 1fr)); gap: 0.7rem 1rem; }
.switchers > div { break-inside: avoid; overflow-wrap: anywhere; }
.switchers small { display: block; margin-bottom: 0.3rem; }
.switchers p { margin-bottom: 0.2rem; color: var(--muted-foreground); }
.switchers b { color: var(--kind); }
.compared-with p, .travelers p { font-size: 0.85rem; }
.travelers p { overflow-wrap: anywhere; }
.compared-with b { font-family: var(--code-font); }
@media print { .record { display: block; } section { display: block; margin-top: 1.2rem; } }
