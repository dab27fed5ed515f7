/* If these were as wide as their words, a press could make their row wrap, and move the keys. */
.marked-note { flex: none; width: 11.5em; white-space: nowrap }
.break-button { flex: none; width: 14em; white-space: nowrap }
