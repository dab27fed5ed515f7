/* A second line would move the hand. */
figcaption { white-space: nowrap }

/* In a low window, such as a phone that's held sideways, the keyboard and hand go beside the staff. */
@media (30rem <= width < 58rem) and (height < 44rem), (width >= 58rem) and (height < 30rem) {
  .chooser { display: grid; grid-template-columns: minmax(0, 1fr) max(17rem, 42%); gap: 0.5rem 1rem; align-items: center }
  .toolbar { grid-column: 1 / -1; padding-top: 0.5rem }
  .instrument { grid-template-columns: minmax(0, 1fr); gap: 0.25rem }
  figure { gap: 0 }
  figure :global(.keyboard) { height: 5rem }
  figure :global(.key-mark) { z-index: 2 }
}
