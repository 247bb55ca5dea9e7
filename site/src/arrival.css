.arrival {
  display: grid;
  grid-template-columns: minmax(0, 1fr) 27rem;
  align-content: start;
  align-items: start;
  gap: 0.9rem 1.8rem;
  width: min(100%, max(58rem, (100dvh - 32rem) * 3.75));
  margin-inline: auto;
}

.verdict {
  display: grid;
  gap: 0.7rem;
  padding: 1rem 1.3rem 1.3rem;
  background: var(--paper);
  box-shadow: var(--lift), inset 0 0 2.5rem #a8763033;
  color: var(--ink);
  line-height: 1.3;
  text-align: center;
}

[role="status"] { display: grid; gap: 0.4rem }
h2 { color: inherit; font-size: 1.5rem; font-style: normal; font-weight: 700; line-height: 1.15; text-wrap: balance }
.payment { font-size: 1.2rem; font-weight: 700 }
.reckoning { font-style: italic }
.paid { color: var(--good) }
.lost { color: var(--bad) }
.link { justify-self: center; color: var(--faded-ink); text-decoration: underline }
.verdict button:focus-visible { outline-color: var(--ink) }

.rival {
  display: grid;
  grid-template: "miniature words" "miniature touches" / auto minmax(0, 1fr);
  align-items: center;
  gap: 0.2rem 0.8rem;
  padding-top: 0.7rem;
  border-top: 1px solid #33211a33;
  color: var(--faded-ink);
  text-align: left;
}

.miniature { grid-area: miniature; width: 4.6rem }
.touches { grid-area: touches; width: 100%; font-variant-numeric: tabular-nums lining-nums }
th, td { height: auto; padding: 0 0.1rem; border-color: #33211a33; color: var(--ink); font-size: 0.88rem; font-weight: 400; line-height: 1.3; text-align: center }
th:first-child { text-align: left }
thead th { color: var(--faded-ink); font-style: italic }

@media (max-width: 60rem) {
  .arrival { grid-template-columns: minmax(0, 1fr) }
  .arrival :global(.tally) { order: 1 }
}

@media (max-width: 27rem) {
  .rival { grid-template-areas: "miniature words" "touches touches" }
}

/* The harbor, the verdict and the button have to fit the screen together, so on these screens the
   Maestro comes after them. test/arriving.mjs tries the edges of each layout. */
@media (max-width: 60rem) and (max-height: 52rem), (max-height: 47.5rem) {
  .rival { order: 1; margin-top: 0.3rem }
}

@media (max-height: 36.8rem) {
  .arrival { row-gap: 0.4rem }
  .verdict { padding: 0.5rem 0.8rem 0.8rem; line-height: 1.2 }
  [role="status"] { gap: 0.2rem }
  h2 { font-size: 1.2rem }
  .payment { font-size: 1.1rem }
  button.grand { padding-inline: 0.6rem; font-size: 1.1rem }

  /* The button goes beside the words, and the harbor has the height that is left. */
  @media (orientation: landscape) {
    .arrival {
      grid-template-columns: minmax(0, 1fr);
      width: min(100%, max(38rem, (100dvh - var(--masthead-height) - 9.5rem) * 3.75));
    }

    .arrival :global(.tally) { order: 1 }
    .verdict { grid-template-columns: minmax(0, 1fr) 10.5rem; align-items: center }
    .rival { grid-column: 1 / -1 }
  }
}
