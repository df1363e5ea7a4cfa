.signature { flex-basis: 100%; margin: 0; overflow-wrap: anywhere; }
.link { font-family: var(--code-font); font-weight: 700; }
