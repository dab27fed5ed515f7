.legend { display: flex; flex-wrap: wrap; gap: 0.2rem 1.2rem; font-size: 0.9rem }
.legend > span { display: flex; align-items: center; gap: 0.4rem }
.dot { flex: none; width: 0.9rem; height: 0.9rem; border-radius: 50%; background: var(--foreground) }
.dot.awkward { background: var(--primary) }
.dot.given { border: 1.5px solid var(--muted-foreground); border-radius: 3px; background: var(--muted) }
.dot.easiest { border: 2px solid var(--easiest); background: none }

.toll { height: 18px; font-size: 13px; font-weight: 700; line-height: 18px; color: var(--primary-text) }

.bill { align-content: start; gap: 0.5rem }
.bill ul { margin: 0; padding: 0; list-style: none }
.bill li { margin: 0; border-top: 1px solid var(--border) }
.bill button, .total { display: flex; align-items: center; justify-content: space-between; gap: 1rem; width: 100%; padding: 0.5rem 0; text-align: start }
.bill button:hover .reason { text-decoration: underline }
.bill small { display: block; color: var(--muted-foreground) }
.total { max-width: none; margin-top: auto; border-top: 2px solid var(--foreground); font-weight: 700 }
.cost { font-size: 1.1rem; font-variant-numeric: tabular-nums }
