.passengers { display: grid; grid-template-columns: minmax(0, 1fr); gap: 0.6rem; align-content: center }

header { display: flex; flex-wrap: wrap; justify-content: center; align-items: baseline; gap: 0 0.8rem }
.ashore { font-size: 0.92rem }

ul {
  display: flex;
  flex-wrap: wrap;
  justify-content: center;
  gap: 0.6rem;
  margin: 0;
  padding: 0;
  list-style: none;
}

.passenger {
  width: calc((100% - 1.2rem) / 3);
  overflow: hidden;
  border-radius: 5rem 5rem 0.3rem 0.3rem;
  background: var(--paper);
  color: var(--ink);
  box-shadow: var(--lift);
}

.crowd-4 { padding-inline: 16% }
.crowd-4 .passenger { width: calc((100% - 0.6rem) / 2) }

.passenger :global(svg) {
  display: block;
  width: 100%;
  max-height: var(--face-height, max(6rem, 50dvh - 12.6rem));
  background: color-mix(in oklab, var(--color) 24%, var(--paper));
}

h3 {
  padding: 0.15rem 0;
  background: color-mix(in oklab, var(--color) 78%, black);
  color: white;
  font-size: 0.92rem;
  text-align: center;
}

.passenger p { padding: 0.25rem 0 0.3rem }
.quirk { display: block; padding-inline: 0.55rem; font-size: 0.88rem; line-height: 1.35; white-space: nowrap }
.quirk:only-child { font-style: italic; text-align: center }
.quirk.current { background: var(--highlight); font-weight: 700 }
b { font-size: 0.8em }
.threat { color: var(--bad) }
.refuge { color: var(--good) }

.legend { display: grid; justify-content: center; color: var(--faint); font-size: 0.88rem; line-height: 1.35 }
.legend .threat { color: #ff9a88 }
.legend .refuge { color: #9fdcae }

.tight { display: none }

/* Here the apprentice is below the passengers, and may need a second line. */
@media (44rem < width <= 56rem) {
  .passenger :global(svg) { max-height: var(--face-height, max(6rem, 50dvh - 13rem)) }
}

/* A short card has one word for its name and for each mark. CSS can't join a media query to a
   container query, so each of the three cases below asks for it by naming a container short-card. */
@container short-card (width > 0) {
  .roomy { display: none }
  .tight { display: inline }
  .quirk { padding-inline: var(--mark-padding); font-size: inherit; line-height: inherit }
}

/* On a phone, everyone fits in one row above the easel. */
@media (max-width: 44rem) {
  .passengers { gap: 0.25rem }
  header { display: contents }
  h2 { position: absolute; clip-path: inset(50%) }
  .ashore { position: absolute; inset: auto 0 -0.8rem; text-align: center }
  ul, .crowd-4 { flex-wrap: nowrap; gap: 0.2rem; padding: 0 }
  .legend { font-size: min(0.8rem, 3.6vw); line-height: 1.2 }
  .passenger, .crowd-4 .passenger { width: 4.2rem }
  h3 { container: short-card / inline-size; padding: 0; font-size: min(0.8rem, 3.3vw) }
  .passenger p { container: short-card / inline-size; --mark-padding: 0.15rem; padding: 0.1rem 0; font-size: min(0.8rem, 3.2vw); line-height: 1.2 }
}

/* On the screens that studio.css calls short, the row and the legend have places on its grid. */
@container short-studio (width > 0) {
  .passengers, header { display: contents }
  h2 { position: absolute; clip-path: inset(50%) }
  .ashore { position: absolute; inset: auto 0 -0.8rem; text-align: center }
  ul, .crowd-4 { container-type: inline-size; grid-area: passengers; flex-wrap: nowrap; gap: 2px; padding: 0 }
  .legend { grid-area: legend }
  .passenger, .crowd-4 .passenger { width: max(4.2rem, var(--face-height) * 0.73); font-size: min(0.92rem, 3.8cqw) }
  h3, .passenger p { container: short-card / inline-size; --mark-padding: 0.1rem 0; padding: 0; font-size: min(1em, 0.85rem); line-height: 1.2 }
}

/* At the dock, it goes by the card's own width. */
@container docked-card (width < 7.5rem) {
  h3, .passenger p { container: short-card / inline-size; --mark-padding: 0.1rem 0; padding: 0; font-size: clamp(0.63rem, 21cqw, 0.88rem); line-height: 1.25 }
}
