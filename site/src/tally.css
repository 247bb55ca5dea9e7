.tally { display: grid; gap: 0.35rem }
ul { display: grid; gap: 0.15rem; margin: 0; padding: 0; list-style: none }

li {
  display: grid;
  grid-template-columns: 2.3rem 9rem minmax(0, 1fr) 3.4rem;
  align-items: center;
  gap: 0.6rem;
  padding: 0.1rem 0.6rem 0.1rem 0.3rem;
  border-radius: 0.4rem;
  background: #0b1b1880;
  transition: background-color 0.4s;
}

.greeted { background: var(--paper); color: var(--ink); font-weight: 700 }
.head { height: 2.6rem; border-radius: 0.3rem; background: color-mix(in oklab, var(--color) 24%, var(--paper)) }
.name { white-space: nowrap }
.bar { display: flex; height: 1.4rem }

.share {
  overflow: hidden;
  background: color-mix(in oklab, var(--color) 82%, black);
  box-shadow: inset -1px 0 #ffffff90;
  color: white;
  font-size: 0.8rem;
  font-weight: 400;
  line-height: 1.4rem;
  text-align: center;
  transition: width 0.5s ease-out;
}

.doubts { font-variant-numeric: tabular-nums lining-nums; text-align: right }
.rule { color: var(--faint); font-size: 0.88rem; text-align: center }

@media (max-width: 44rem) {
  li { grid-template-columns: 2rem 7.4rem minmax(0, 1fr) 3rem; gap: 0.35rem; font-size: 0.88rem }
  .share { font-size: 0 }
}

@media (max-height: 46rem) {
  .head { height: 2.3rem }
}

/* Forced colors take backgrounds away, so the bars are drawn in the player's own colors. */
@media (forced-colors: active) {
  .share { forced-color-adjust: none; background: CanvasText; box-shadow: inset -1px 0 Canvas; color: Canvas }
}
