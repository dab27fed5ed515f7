.podium { display: flex; flex-wrap: wrap; align-items: end; justify-content: center; gap: 0.6rem; max-width: none; margin: 0; padding: 0; list-style: none }
.podium li { display: grid; justify-items: center; gap: 0.3rem; width: min(11rem, 30%); margin: 0; text-align: center; overflow-wrap: anywhere }
.name { font: 600 1.1rem var(--font-heading) }

.step {
  display: grid;
  place-content: center;
  justify-items: center;
  gap: 0.3rem;
  width: 100%;
  height: 4.6rem;
  border-radius: var(--radius) var(--radius) 0 0;
  background: color-mix(in srgb, var(--primary-text) 14%, var(--card));
}

.step-1 .step { height: 7.4rem }
.step-2 .step { height: 6rem }

/* Second place stands on the winner's left. */
.step-2 { order: -1 }
