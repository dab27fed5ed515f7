/* Left to wrap, the four figures would leave one alone on a tablet. */
.stats { grid-template-columns: repeat(2, minmax(0, 1fr)) }

@media (width > 48rem) {
  .stats { grid-template-columns: repeat(4, minmax(0, 1fr)); column-gap: 1.5rem }
}
