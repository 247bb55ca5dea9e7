main {
  --masthead-height: 3.7rem;
  display: grid;
  grid-template: auto 1fr / minmax(0, 1fr);
  gap: 0.5rem;
  max-width: 84rem;
  min-height: 100dvh;
  margin-inline: auto;
  padding: 0.6rem 1.6rem 1rem;
  outline: none;
  color: var(--cream);
  background: none;
}

header { display: flex; align-items: center; gap: 1.4rem; min-height: 2.6rem; scroll-margin-top: 1rem; white-space: nowrap }
h1 { margin-right: auto; color: var(--gold); font-size: 1.5rem; font-style: italic; font-weight: 400 }
.progress { color: var(--faint) }
.purse b { color: var(--gold); font-size: 1.2rem; font-variant-numeric: lining-nums }
button.icon { background: none; color: var(--faint) }

@media (max-width: 44rem), (max-height: 30rem) {
  main { --masthead-height: 2.6rem; gap: 0.2rem; padding-top: 0.1rem }
  header { min-height: 2.3rem }
}

@media (max-width: 44rem) {
  main { padding-inline: 0.6rem }
  header { gap: 0.8rem }
  h1 { position: absolute; clip-path: inset(50%) }
  .progress { margin-right: auto }
}

/* The look leaves a pressed button its own color, which is too faint for a light screen. */
@media (forced-colors: active) {
  button.icon { color: ButtonText }
}
