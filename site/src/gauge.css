.gauge { display: flex; align-items: end; gap: 0.4rem; height: var(--gauge-height); padding: 0 0 0.3rem 0.6rem; isolation: isolate }

.ruler {
  container-type: inline-size;
  position: relative;
  flex: 1;
  height: 1rem;
  border-radius: 0.15rem;
  background:
    linear-gradient(90deg, #33211a88 1px, #0000 0) 0 0 / 10% 60% repeat-x,
    linear-gradient(90deg, #33211a55 1px, #0000 0) 0 0 / 2% 30% repeat-x,
    #e4d2a6;
}

.stroke { position: absolute; inset-block: 0; background: #d0424a }

/* The brush's own mark is at the wet end of the stroke. */
.stroke::after {
  content: "";
  position: absolute;
  inset: -0.2rem -3px;
  left: auto;
  width: 6px;
  border-radius: 3px;
  background: white;
  box-shadow: 0 0 0 1px var(--ink);
}

.pin {
  position: absolute;
  bottom: 100%;
  z-index: calc(9 - var(--row));
  width: 2px;
  height: calc(0.4rem + var(--row) * var(--pin-row-height));
  margin-left: -1px;
  background: color-mix(in oklab, var(--color) 70%, white);
}

/* A name shrinks with a short ruler, to stay within the share of it that `pin_width` allows. Once
   it's as small as can be read, its padding shrinks. */
.pin span {
  position: absolute;
  bottom: 100%;
  padding: 0 min(0.4em, 8.5cqw - 1.7em);
  border-radius: 0.25rem;
  background: color-mix(in oklab, var(--color) 78%, black);
  color: white;
  font-size: clamp(0.63rem, 4cqw, 0.85rem);
  line-height: 1.08rem;
  translate: -50%;
}

.ideal { color: #ff9a88; font-size: 1.3rem; line-height: 1rem }

/* studio.css says which screens are short. */
@container short-studio (width > 0) {
  .pin span { font-size: min(0.85rem, 4.4cqw); line-height: 0.95rem }
}

/* Forced colors take backgrounds away, so the ruler is drawn in the player's own colors. */
@media (forced-colors: active) {
  .ruler {
    forced-color-adjust: none;
    background:
      linear-gradient(90deg, CanvasText 1px, #0000 0) 0 0 / 10% 60% repeat-x,
      linear-gradient(90deg, CanvasText 1px, #0000 0) 0 0 / 2% 30% repeat-x;
    box-shadow: inset 0 0 0 1px CanvasText;
  }

  .stroke { background: Highlight }
  .stroke::after { background: CanvasText; box-shadow: 0 0 0 1px Canvas }
  .pin { background: CanvasText }
  .pin span { background: Canvas; box-shadow: inset 0 0 0 1px CanvasText; color: CanvasText }
}
