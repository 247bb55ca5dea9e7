.passengers { display: grid; gap: 0.6rem; align-content: center }

ul {
  display: flex;
  flex-wrap: wrap;
  justify-content: center;
  gap: 0.6rem;
  margin: 0;
  padding: 0;
  list-style: none;
}

.passenger {
  width: calc((100% - 1.2rem) / 3);
  overflow: hidden;
  border-radius: 5rem 5rem 0.3rem 0.3rem;
  background: var(--paper);
  color: var(--ink);
  box-shadow: var(--lift);
}

.crowd-4 { padding-inline: 16% }
.crowd-4 .passenger { width: calc((100% - 0.6rem) / 2) }

.passenger :global(svg) {
  display: block;
  width: 100%;
  background: color-mix(in oklab, var(--color) 24%, var(--paper));
}

h3 {
  padding: 0.15rem 0;
  background: color-mix(in oklab, var(--color) 78%, black);
  color: white;
  font-size: 0.92rem;
  text-align: center;
}

.passenger p { padding: 0.25rem 0 0.3rem }
.quirk { display: block; padding-inline: 0.55rem; font-size: 0.88rem; line-height: 1.35; white-space: nowrap }
.quirk:only-child { font-style: italic; text-align: center }
.quirk.current { background: var(--highlight); font-weight: 700 }
b { font-size: 0.8em }
.threat { color: var(--bad) }
.refuge { color: var(--good) }

.legend { display: grid; justify-content: center; color: var(--faint); font-size: 0.88rem; line-height: 1.35 }
.legend .threat { color: #ff9a88 }
.legend .refuge { color: #9fdcae }
