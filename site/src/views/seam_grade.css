.badge { margin-inline-end: 0.15rem; }
