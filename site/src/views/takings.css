.money {
  display: flex; flex-wrap: wrap; justify-content: space-between; align-items: center; gap: 0.5rem 2rem;
  padding: 0.85rem 1rem; border-radius: var(--radius); background: var(--paper);
}
p, ul, li { margin: 0; }
ul { display: grid; gap: 0.15rem; padding: 0; list-style: none; }
li { display: flex; gap: 0.5rem; }
li :global(svg) { flex: none; margin-top: 0.2em; color: var(--muted-foreground); }
.net { font-weight: 600; }
.total .net { font: 700 clamp(1.5rem, 4vw, 2.1rem)/1.15 var(--font-heading); }
.gain { color: var(--vacation); }
.loss { color: var(--blocked); }
