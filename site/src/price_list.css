small { white-space: normal }
.price { font: 600 1.4rem var(--font-heading); color: var(--primary-text) }

.reaches { display: grid; grid-template-columns: repeat(4, 1fr); gap: 0.4rem; margin: 0 }
.reaches div { padding: 0.4rem 0.1rem; border-radius: 0.5rem; background: var(--muted); text-align: center }
.reaches dt { font-size: 0.75rem; color: var(--muted-foreground) }
.reaches dd { margin: 0; font-weight: 600 }
