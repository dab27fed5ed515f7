.weekdays, .month { display: grid; grid-template-columns: repeat(7, minmax(0, 1fr)); gap: 0.4rem; max-width: none }
.weekdays { padding-bottom: 0.4rem; font-size: 0.85rem; color: var(--muted-foreground) }
.weekdays span { padding-inline: 0.65rem }
.month { margin: 0; padding: 0; list-style: none }
.month li { margin: 0; max-width: none }
.month li:first-child { grid-column-start: var(--first-column) }

.square {
  display: flex;
  flex-direction: column;
  gap: 0.15rem;
  height: 100%;
  min-height: 6.6rem;
  padding: 0.5rem 0.65rem;
  border: 1px solid transparent;
  border-radius: var(--radius);
  color: var(--foreground);
  text-decoration: none;
}

.blank { background: color-mix(in srgb, var(--muted) 55%, transparent) }
.set { border-color: var(--border); background: var(--card) }
.free { border: 1px dashed var(--border) }
a.square:hover { border-color: var(--primary) }
.today .square { border: 2px solid var(--primary) }

.when { display: flex; gap: 0.3rem; font-size: 0.85rem; color: var(--muted-foreground) }
.today .when { font-weight: 700; color: var(--primary-text) }
.title { font: 600 1.02rem / 1.2 var(--font-heading); overflow-wrap: anywhere }
.detail, .add { margin-top: auto; font-size: 0.85rem; color: var(--muted-foreground) }
.add { display: flex; align-items: center; gap: 0.2rem }

/* Seven columns don't fit on a phone, so there it's a list of the days that lead somewhere. */
@media (width < 48rem) {
  .weekdays { display: none }
  .month { display: flex; flex-direction: column }
  .month li:has(.blank) { display: none }
  .square { flex-direction: row; align-items: center; gap: 0.6rem; min-height: 3rem }
  .when { flex: none; width: 3.4rem }
  .detail, .add { flex: none; margin: 0; margin-inline-start: auto }
}
