.fields { display: grid; gap: 0.6rem; }
fieldset { display: grid; gap: 0.6rem; min-width: 0; margin: 0.4rem 0 0; padding: 0; border: 0; }
legend {
  width: 100%; margin-bottom: 0.6rem; padding: 0.8rem 0 0; border-top: 1px solid var(--border);
  font-size: 0.72rem; font-weight: 650; letter-spacing: 0.07em; text-transform: uppercase;
  color: var(--muted-foreground);
}
input, select { min-width: 0; }
input:not([type=checkbox]), select { width: 100%; }

.field-row { display: grid; grid-auto-flow: column; grid-auto-columns: minmax(0, 1fr); gap: 0.5rem; }
.identity { grid-template-columns: 6.3rem minmax(0, 1fr) 5.2rem; }
.refund { grid-template-columns: minmax(0, 1fr); grid-auto-columns: 5.2rem; }
.blackout { grid-template-columns: minmax(0, 1fr) minmax(0, 1fr) auto; }
.blackout button { align-self: end; margin-bottom: 0.15rem; }
.code { font-family: var(--code-font); text-transform: uppercase; }
.add-blackout { justify-self: start; display: inline-flex; gap: 0.4rem; align-items: center; }
.mistake { margin: 0; font-size: 0.85rem; color: var(--blocked); }
