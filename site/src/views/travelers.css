.actions { display: flex; justify-content: end; gap: 0.15rem; }
