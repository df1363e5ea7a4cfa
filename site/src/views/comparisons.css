.comparisons { margin: 0; padding: 0; list-style: none; container-type: inline-size; }
li { display: grid; gap: 0.5rem 1.5rem; margin: 0; padding: 0.75rem 0; border-top: 1px solid var(--border); break-inside: avoid; }
@container (min-width: 50rem) { li { grid-template-columns: minmax(0, 1fr) 28rem; align-items: center; } }
p { margin: 0; }
.rival { display: flex; flex-wrap: wrap; align-items: center; gap: 0.25rem 0.5rem; }
.rival b { font-weight: 600; overflow-wrap: anywhere; }
.finding { margin-top: 0.25rem; font-size: 0.88rem; color: var(--muted-foreground); }
