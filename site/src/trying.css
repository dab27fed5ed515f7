/* The costs go at each change of finger. If the page shrank, the hand would slide from under a tap. */
.try-costs { min-height: 70dvh; align-content: start }

.stats { grid-template-columns: repeat(3, minmax(0, 1fr)); column-gap: 1rem }
