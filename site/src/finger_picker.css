/* The left hand is the right one drawn from right to left. steady.css shortens it in a small window. */
.hand {
  --skin: color-mix(in srgb, var(--primary-text) 17%, var(--card));
  --tilt: -24deg;
  display: grid;
  grid-template: 7.4rem 3.4rem / repeat(5, 2.9rem);
  align-items: end;
  justify-content: center;
  column-gap: 0.25rem;
  padding-inline-start: 1.2rem;
  direction: ltr;
}

.hand.left { --tilt: 24deg; direction: rtl }

.finger {
  z-index: 1;
  grid-row: 1;
  display: flex;
  align-items: start;
  justify-content: center;
  padding: 0.6rem 0 0;
  border-radius: 1.5rem 1.5rem 0 0;
  background: var(--skin);
  font-size: 1.3rem;
  font-weight: 700;
  touch-action: manipulation;
}

.finger-1 { grid-area: 1 / 1 / 3 / 2; height: 6.6rem; border-radius: 1.5rem; rotate: var(--tilt); transform-origin: bottom; margin-inline: 1rem -1rem }
.finger-2 { grid-column: 2; height: 6.4rem }
.finger-3 { grid-column: 3; height: 7.4rem }
.finger-4 { grid-column: 4; height: 6.6rem }
.finger-5 { grid-column: 5; height: 4.8rem }

.finger:hover { background: linear-gradient(color-mix(in srgb, var(--primary) 30%, var(--card)) 3rem, var(--skin)) }
.finger[aria-pressed=true] { background: linear-gradient(var(--primary) 2.8rem, var(--skin) 4.6rem); color: var(--primary-foreground) }

.palm {
  grid-area: 2 / 2 / 3 / 6;
  display: grid;
  place-items: center;
  height: 100%;
  margin-inline-start: -1rem;
  border-radius: 0 0 2.2rem 2.2rem;
  background: var(--skin);
  font-size: 0.8rem;
}
