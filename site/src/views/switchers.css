.groups { display: grid; grid-template-columns: repeat(auto-fit, minmax(min(22rem, 100%), 1fr)); gap: 1.25rem 2rem; }
.group h3 { margin-bottom: 0.4rem; color: var(--kind); }
details { margin: 0; padding: 0; border: 0; border-top: 1px solid var(--border); border-radius: 0; background: none; }
details[open] { padding-bottom: 0.8rem; }
summary {
  display: grid; grid-template-columns: minmax(0, 1fr) 5.5rem auto; align-items: center; gap: 0.75rem;
  margin: 0; padding: 0.55rem 0; font-weight: 400; list-style: none; cursor: pointer;
}
summary::before, summary::after { display: none; }
summary :global(svg) { color: var(--muted-foreground); }
details[open] summary :global(svg) { rotate: 180deg; }
.who { display: grid; overflow-wrap: anywhere; }
.who :global(.net) { font-size: 0.85rem; }
.who b { font-weight: 600; }
.who small, .habit, .passengers { color: var(--muted-foreground); }
.tally { display: grid; gap: 0.2rem; text-align: end; font-size: 0.85rem; font-variant-numeric: tabular-nums; }
.habit, .passengers { margin: 0 0 0.5rem; font-size: 0.85rem; }
