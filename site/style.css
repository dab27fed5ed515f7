@import "stet/look";

/* The red of a piano's felt, with warm grays for the paper. */
@palette { color: #9c2742; gray: warm }

:root {
  --font-heading: "Iowan Old Style", "Palatino Linotype", Palatino, Georgia, "Liberation Serif", serif;
  --easiest: light-dark(#1c7a54, #5fce9f);
  --font-size: 15px;
  --radius: 0.7rem;
}

/* A title or a name may be one long word. On everything, this would split numbers in a tight row. */
h1, h2, .stats dt, .news, .legend, .person .name, .register div, .toast { overflow-wrap: anywhere; white-space: normal }

h2 { font-family: var(--font-heading); font-size: 1.25rem }
form.card { max-width: none }
.segmented { flex-wrap: wrap }

.sign-in { width: 100%; max-width: 24rem; margin-inline: auto }
.signed-out { visibility: hidden }
.sign-in-again { width: 26rem; border: 0; background: none; box-shadow: none }
.sign-in-again[open] { display: grid; gap: 1rem }
.sign-in-again > .row { order: -1 }
.sign-in-again::backdrop { background: var(--background) }
fieldset[name=code] { display: contents }

/* ## Layouts that several screens use */

.with-aside { display: grid; grid-template-columns: minmax(0, 1fr) 20rem; gap: 1.5rem; align-items: start }
.pairs { display: grid; grid-template-columns: repeat(auto-fit, minmax(min(13rem, 100%), 1fr)); gap: 1rem }
.person { display: inline-flex; align-items: center; gap: 0.6rem; font-weight: 500 }
.instrument { display: grid; grid-template-columns: minmax(0, 1fr) auto; gap: 1rem 2.5rem; align-items: center }
figure { display: grid; gap: 0.5rem; margin: 0; text-align: center }
.toolbar { padding-top: 1rem; border-top: 1px solid var(--border) }
.play { outline: none }
html:has(.play) { scroll-padding-block: 3.5rem }  /* for the bars, which would cover a note */
.back-link + h1 { margin-top: 0.75rem }
.register li { align-items: center }
.with-aside .pairs { grid-template-columns: repeat(auto-fit, minmax(min(17rem, 100%), 1fr)) }
.scrolls { overflow-x: auto }
.eyebrow { font-size: 0.8rem; font-weight: 600; letter-spacing: 0.06em; text-transform: uppercase; color: var(--primary-text) }
.back-link { display: inline-flex; align-items: center; gap: 0.25rem; justify-self: start; text-decoration: none }

@media (width < 58rem) {
  .with-aside, .instrument { grid-template-columns: minmax(0, 1fr) }
}

/* Just above the width where the links move to the bottom, the teacher's five need less room. */
@media (48rem < width < 58rem) {
  .shell > header nav svg { display: none }
}

/* On a tablet a board shares out the room that it has, in place of the widths that it sets itself. */
@media (48rem < width < 72rem) {
  .board table { min-width: 0 !important }
  .board :is(col, th):first-child { width: 38% !important }
  .board th :is(button, span) { height: auto; white-space: normal; text-align: inherit }
}

/* Up to this width, a data table draws each row as a card. On a board, that has two lines. */
@media (width <= 48rem) {
  .board tbody tr { display: flex; flex-wrap: wrap; align-items: center; gap: 0 0.7rem }
  .board tbody td:first-child { flex: 1 1 calc(100% - 5rem) }
  .board tbody .detail { order: 1; flex: none; display: flex; gap: 0.25rem; width: auto; font-size: 0.75rem }
  .board tbody .detail::before { flex: none; width: auto; margin: 0; padding: 0; font-size: inherit }
}
