.short-trip { --kind: var(--business); display: grid; grid-template-columns: auto minmax(0, 1fr); gap: 0.45rem 0.5rem; break-inside: avoid; }
.short-trip > :global(svg) { margin-top: 0.2em; color: var(--kind); }
.short-trip > :global(.ticket) { grid-column: 2; max-width: 28rem; }
p { margin: 0; }
