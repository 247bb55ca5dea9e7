main {
  display: grid;
  grid-template: auto 1fr / minmax(0, 1fr);
  gap: 0.5rem;
  max-width: 84rem;
  min-height: 100dvh;
  margin-inline: auto;
  padding: 0.6rem 1.6rem 1rem;
  outline: none;
  color: var(--cream);
  background: none;
}
