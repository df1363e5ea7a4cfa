.alert { flex-basis: 100%; margin: 0 0 1rem; }
