.reminders { display: grid; gap: 0.4rem; max-width: none; padding: 0; list-style: none }
.reminders:not(:has(li)) { display: none }

li {
  display: flex;
  align-items: center;
  gap: 0.7rem;
  max-width: none;
  margin: 0;
  padding: 0.6rem 1rem;
  border-radius: var(--radius);
  background: var(--muted);
}

a { flex: none; margin-inline-start: auto; font-weight: 700; text-decoration: none }
a:hover { text-decoration: underline }
