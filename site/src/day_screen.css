.news {
  display: flex;
  align-items: center;
  gap: 0.7rem;
  padding: 0.7rem 1rem;
  border-radius: var(--radius);
  background: color-mix(in srgb, #f3c33c 20%, var(--card));
  color: var(--foreground);
  text-decoration: none;
}

.news strong { flex: none; margin-inline-start: auto; color: var(--primary-text) }
.news:hover strong { text-decoration: underline }
.also-open { background: color-mix(in srgb, var(--primary-text) 14%, var(--card)) }
