[data-verdict=blocked] { --tone: var(--blocked); }
[data-verdict=needs_reason] { --tone: var(--business); }
[data-verdict=clear] { --tone: var(--vacation); }

.verdict { border-top: 4px solid var(--tone); outline: none; }
.verdict h2 { font-size: 1.75rem; }
.stamp {
  flex: none; padding: 0.3rem 0.7rem; border: 3px double currentColor; border-radius: 6px; rotate: -3deg;
  font: 700 0.85rem var(--code-font); letter-spacing: 0.08em; text-transform: uppercase; color: var(--tone);
}

.gauges { display: grid; grid-template-columns: repeat(auto-fit, minmax(15rem, 1fr)); gap: 1rem 2rem; }
.gauge p { margin: 0 0 0.4rem; color: var(--muted-foreground); }
.gauge strong { font: 700 2.4rem/1 var(--font-heading); color: var(--kind); }
.bar { display: block; height: 0.5rem; border-radius: 1rem; overflow: hidden; background: var(--track); }
.bar span { display: block; height: 100%; border-radius: inherit; background: var(--kind); }
@media (prefers-reduced-motion: no-preference) { .bar span { transition: width 0.35s ease-out; } }

.notes { display: grid; gap: 0.35rem; margin: 0; padding: 0; list-style: none; }
.notes li { display: flex; gap: 0.5rem; margin: 0; }
.notes :global(svg) { flex: none; margin-top: 0.2em; color: var(--business); }

.advice { display: grid; grid-template-columns: repeat(auto-fill, minmax(14rem, 1fr)); gap: 0.5rem; }
.advice h3 { grid-column: 1 / -1; }
.advice button {
  display: grid; grid-template-columns: 1fr; align-content: space-between; gap: 0.15rem; padding: 0.65rem 0.8rem; border: 1px solid var(--border);
  border-radius: var(--radius); background: var(--paper); text-align: start;
}
.advice button:hover { border-color: var(--primary-text); }
.advice b { display: flex; justify-content: space-between; align-items: center; font-weight: 600; color: var(--primary-text); }
.advice :global(.net) { font-size: 0.85rem; }
.advice span { font-weight: 600; color: var(--kind); }

.deadlock { display: grid; gap: 0.6rem; padding: 1rem; border-radius: var(--radius); background: color-mix(in srgb, var(--blocked) 8%, transparent); }
.deadlock button { border: 1px solid var(--input); background: var(--sheet); }
.deadlock p { margin: 0; font-size: 1.05rem; }
