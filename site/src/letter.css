.letter {
  display: grid;
  gap: 0.7rem;
  padding: 1.1rem 1.2rem 1.2rem;
  background: linear-gradient(#0000 49.7%, #0000000d 50%, #0000 54%), var(--paper);
  box-shadow: var(--lift), inset 0 0 2.5rem #a8763033;
  color: var(--ink);
  line-height: 1.3;
  rotate: -1deg;
}

header { display: flex; align-items: center; gap: 0.8rem }
header p { display: grid }
strong { font-size: 1.25rem; line-height: 1.15 }
small { color: var(--faded-ink); font-size: 0.95rem; font-style: italic }

.cameo {
  flex: none;
  width: 6rem;
  border: 3px double #a87c24;
  border-radius: 3rem 3rem 0.4rem 0.4rem;
  background: #cfe0d6;
}

.plea { font-style: italic }
ol { margin: 0 -0.5rem; padding: 0; list-style: none }
li { position: relative; display: flex; justify-content: space-between; gap: 0.5rem; padding: 0.3rem 0.5rem; border-radius: 0.2rem }
.current { background: var(--highlight) }
.painted .wish { color: var(--faded-ink); text-decoration: line-through #b02a2488 }
.star, .terms b { color: var(--bad) }
.star { position: absolute; left: -0.5rem; font-size: 0.85rem; line-height: 1.3rem }
.gain { font-variant-numeric: tabular-nums lining-nums }
.terms { padding-top: 0.7rem; border-top: 1px solid #33211a33; color: var(--faded-ink); font-size: 0.92rem }

@media (max-height: 46rem) {
  .letter { gap: 0.45rem; padding-block: 0.8rem }
  .cameo { width: 4.6rem }
  li { padding-block: 0.2rem }

  /* This makes room for the passion's terms. */
  ol:has(.star) li { padding-block: 0 }
}
