.route { display: flex; align-items: center; gap: 0.5rem; }
.actions { display: flex; justify-content: end; gap: 0.15rem; }
.badge { height: auto; padding-block: 0.15rem; line-height: 1.25; white-space: normal; }
