/* The rules that keep the keys and the hand still, numbered as in steady.stet. Those with :global
   are for the views of chooser.stet, plan_screen.stet and trying.stet. */

/* ## 1. Nothing above them grows */

/* The staff has room for a finger under its notes before any has one. */
.scrolls > .sliding { --below: 34px; grid-auto-flow: column; min-width: min-content }

/* The editor's has room for a scroll bar before it needs one. */
.scrolls:not(.may-wrap) { overflow-x: scroll; scrollbar-width: thin; scrollbar-color: var(--muted-foreground) transparent }

/* If these were as wide as their words, a press could make the editor's row of buttons wrap. */
:global(.annotated-note) { flex: none; width: 11.5em; white-space: nowrap }
:global(.break-button) { flex: none; width: 14em; white-space: nowrap }

/* The caption of a pupil's keyboard changes with each note. */
:global(.chooser figcaption) { white-space: nowrap }

/* ## 2. The note and the hand fit in the window together

   A rem is 16 pixels here. Below 58rem wide, style.css puts the hand under the keyboard, and from
   there up it's beside it. The bars take up to 110 pixels of the window's height. From the top of
   the staff to the foot of the hand is about:

                         a staff of one line   two lines   three lines
   under the keyboard    600 pixels            780
   beside the keyboard   390                   580         760 */

/* A roomy window lets the staff wrap. Under the keyboard, two lines and the bars need most of
   60rem. Beside it, three don't fit in a laptop's 50rem. Below 40rem wide, even 24 notes with no
   breaks would take three. */
@media (40rem <= width < 58rem) and (height >= 60rem), (width >= 58rem) and (height > 50rem) {
  .may-wrap > .sliding { grid-auto-flow: row }
}

/* A low window hasn't room for even one line and the bars, which need 44rem with the hand under the
   keyboard, and 30rem with it beside. So both go beside the staff, unless the window is under 30rem
   wide, where the hand's 17rem would leave too little for the notes. */
@media (30rem <= width < 58rem) and (height < 44rem), (width >= 58rem) and (height < 30rem) {
  :global(.card.chooser) { display: grid; grid-template-columns: minmax(0, 1fr) max(17rem, 42%); gap: 0.5rem 1rem; align-items: center }
  :global(.chooser .toolbar) { grid-column: 1 / -1; padding-top: 0.5rem }
  :global(.chooser .instrument) { grid-template-columns: minmax(0, 1fr); gap: 0.25rem }
  :global(.chooser figure) { gap: 0 }
  :global(.chooser .keyboard) { height: 5rem }
  :global(.chooser .key-label) { z-index: 2 }
}

/* The hand is shorter in a low window, and on a phone, which is under 40rem wide. */
@media (width < 58rem) and (height < 44rem), (height < 30rem), (width < 40rem) {
  :global(.chooser .hand) { grid-template-rows: 5rem 2.2rem }
  :global(.chooser .finger-1) { height: 5.2rem }
  :global(.chooser :is(.finger-2, .finger-4)) { height: 4.3rem }
  :global(.chooser .finger-3) { height: 5rem }
  :global(.chooser .finger-5) { height: 3.3rem }
}

/* ## 3. The page doesn't shrink under them */

.scroll-spacer { position: absolute; margin: 0; width: 1px; height: 100dvh; visibility: hidden }

/* A scroll bar that came and went with the page's length would move them sideways. */
html:has(.scroll-spacer) { overflow-y: scroll }

/* The spacer only hears taps, and a try's costs also go when a finger is typed. So their room is
   kept for them. That isn't enough for a tap, since a long list of costs is taller than this. */
:global(.try-costs) { min-height: 70dvh; align-content: start }
