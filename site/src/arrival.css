.arrival {
  display: grid;
  grid-template-columns: minmax(0, 1fr) 27rem;
  align-content: start;
  align-items: start;
  gap: 0.9rem 1.8rem;
  width: min(100%, max(58rem, (100dvh - 26rem) * 3.75));
  margin-inline: auto;
}

.verdict {
  display: grid;
  gap: 0.7rem;
  padding: 1rem 1.3rem 1.3rem;
  background: var(--paper);
  box-shadow: var(--lift), inset 0 0 2.5rem #a8763033;
  color: var(--ink);
  line-height: 1.3;
  text-align: center;
}

[role="status"] { display: grid; gap: 0.4rem }
h2 { color: inherit; font-size: 1.5rem; font-style: normal; font-weight: 700; line-height: 1.15; text-wrap: balance }
.payment { font-size: 1.2rem; font-weight: 700 }
.reckoning { font-style: italic }
.paid { color: var(--good) }
.lost { color: var(--bad) }
.link { justify-self: center; color: var(--faded-ink); text-decoration: underline }
.verdict button:focus-visible { outline-color: var(--ink) }

.rival {
  display: flex;
  align-items: center;
  gap: 0.8rem;
  padding-top: 0.7rem;
  border-top: 1px solid #33211a33;
  color: var(--faded-ink);
  text-align: left;
}

.miniature { flex: none; width: 4.6rem }

@media (max-width: 60rem) {
  .arrival { grid-template-columns: minmax(0, 1fr) }
  .arrival :global(.tally) { order: 1 }
}
