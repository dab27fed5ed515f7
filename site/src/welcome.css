.welcome {
  display: grid;
  grid-template-columns: repeat(auto-fit, minmax(min(20rem, 100%), 1fr));
  place-content: center;
  align-items: center;
  gap: 2.5rem 4rem;
  max-width: 62rem;
  min-height: 100dvh;
  margin-inline: auto;
  padding: 2rem 1.2rem;
}

h1 { font-size: 3.4rem; line-height: 1 }
.lead { font-size: 1.15rem; color: var(--muted-foreground) }
