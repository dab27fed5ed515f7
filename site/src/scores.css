.place { flex: none; display: inline-grid; place-items: center; width: 1.8rem; height: 1.8rem; border-radius: 50%; font-weight: 700 }
.gold { background: #f3cf5d; color: #3d2f00 }
.silver { background: #d8dade; color: #2b2d31 }
.bronze { background: #e6b58d; color: #42240a }

.stars { display: inline-flex; align-items: center; gap: 0.2rem; max-width: 100%; font-weight: 600; font-variant-numeric: tabular-nums }
.star { flex: 0 1 auto; min-width: 0; width: 0.95rem; height: 0.95rem; color: var(--border) }
.star.lit { color: #c8920a; fill: #f3c33c }
