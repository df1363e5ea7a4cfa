h2 { overflow-wrap: anywhere; }
.field-row { display: grid; grid-auto-flow: column; grid-auto-columns: minmax(0, 1fr); gap: 0.5rem; }
input:not([type=checkbox]), select { width: 100%; min-width: 0; }
