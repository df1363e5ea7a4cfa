.proposal { display: grid; gap: 1.25rem; align-items: start; }
.results { display: grid; gap: 1.25rem; min-width: 0; }
.unfinished { justify-items: center; gap: 0.5rem; padding-block: 5rem; text-align: center; }
.unfinished :global(svg) { width: 3rem; height: 3rem; color: var(--muted-foreground); }
.unfinished p { margin: 0; color: var(--muted-foreground); }
.form > header { row-gap: 0.1rem; }
.next-step {
  display: flex; flex-wrap: wrap; justify-content: space-between; align-items: center; gap: 0.5rem 1rem;
  padding-top: 0.9rem; border-top: 1px solid var(--border);
}
.next-step p { margin: 0; color: var(--muted-foreground); }

@media (min-width: 900px) {
  .proposal { grid-template-columns: 24.5rem minmax(0, 1fr); }
  .form { position: sticky; top: 1rem; max-height: calc(100dvh - 2rem); overflow-y: auto; }
}
