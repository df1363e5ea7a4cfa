.ticket {
  display: grid; grid-template-columns: minmax(0, 1fr) auto; align-items: stretch; break-inside: avoid;
  border: 1px solid var(--border); border-left: 4px solid var(--kind, var(--primary-text));
  border-radius: var(--radius); background: var(--paper);
}
.journey { display: grid; align-content: center; gap: 0.1rem; padding: 0.55rem 0.75rem; }
.journey b { font-weight: 650; }
.journey :global(svg) { display: inline; vertical-align: -0.15em; color: var(--muted-foreground); }
.journey small { color: var(--muted-foreground); }
.stub {
  display: grid; grid-template-columns: auto auto; justify-content: space-between; align-content: center;
  gap: 0.1rem 0.6rem; min-width: 9.4rem; margin: 0; padding: 0.55rem 0.7rem; border-left: 2px dashed var(--track);
}
.stub dt, .stub dd { margin: 0; font: 0.78rem/1.4 var(--code-font); color: var(--foreground); }
.stub dd { font-weight: 700; text-align: end; }
@media (max-width: 480px) { .stub { min-width: 0; } }
