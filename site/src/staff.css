/* Every row is the same height, so the five lines and the clef can repeat down the background. */
.staff {
  --line: color-mix(in srgb, var(--foreground) 45%, transparent);
  --row: calc(150px + var(--below, 0px));
  position: relative;
  display: grid;
  grid-template-columns: repeat(auto-fit, minmax(44px, 1fr));
  grid-auto-columns: minmax(44px, 1fr);
  grid-auto-rows: var(--row);
  min-height: var(--row);
  padding-left: 44px;
  outline: none;
  direction: ltr;
  background-image: linear-gradient(
    transparent 0 40px,
    var(--line) 0 41px, transparent 0 50px,
    var(--line) 0 51px, transparent 0 60px,
    var(--line) 0 61px, transparent 0 70px,
    var(--line) 0 71px, transparent 0 80px,
    var(--line) 0 81px, transparent 0
  );
  background-size: 100% var(--row);
}

.staff:has(.given) { --below: 34px }

.staff::before {
  content: "";
  position: absolute;
  inset: 0 auto 0 0;
  width: 44px;
  background: var(--foreground);
  mask: url(./treble.svg) 0 0 / 44px var(--row) repeat-y;
}

.staff.left::before { mask-image: url(./bass.svg) }

.note {
  display: flex;
  flex-direction: column;
  align-items: center;
  justify-content: start;
  gap: 0;
  padding: 0;
  border-radius: 0.7rem;
  scroll-margin-inline: 100px;
}

.note:hover { background: color-mix(in srgb, var(--primary) 5%, transparent) }
.note[aria-current] { background: color-mix(in srgb, var(--primary-text) 14%, transparent); color: var(--primary-text) }

svg { flex: none; width: 48px; max-width: none; height: 120px; margin-top: 0.5px; fill: currentColor; overflow: visible }
line { stroke: currentColor; stroke-width: 1.3 }
text { font-size: 17px; text-anchor: end }

.break { display: flex; justify-content: center }
.break line { stroke-width: 2.4; stroke-linecap: round }

.note-name { font-size: 12px; line-height: 20px; color: var(--muted-foreground) }
.below { display: grid; justify-items: center; gap: 4px }

.finger-chip {
  display: grid;
  place-items: center;
  width: 30px;
  height: 30px;
  border: 1.5px dashed var(--line, var(--border));
  border-radius: 50%;
  font-size: 16px;
  font-weight: 700;
}

.finger-chip.chosen { border: 0; background: var(--foreground); color: var(--background) }
.finger-chip.given { border: 1.5px solid var(--muted-foreground); border-radius: 5px; background: var(--muted); color: var(--foreground) }
.finger-chip.awkward { background: var(--primary); color: var(--primary-foreground) }
.finger-chip.easiest:not(.given) { border: 2px solid var(--easiest); background: var(--card); color: var(--easiest) }
.note[aria-current] .finger-chip:not(.chosen, .given) { border-color: var(--primary-text) }
