.stats { grid-template-columns: repeat(3, minmax(0, 1fr)); column-gap: 1rem }
