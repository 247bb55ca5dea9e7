/* The gauge is as tall as the portrait's most crowded feature needs, so the button never moves
   between strokes. The canvas gives up the room. */
.studio {
  --pin-row-height: 1.15rem;
  --gauge-height: calc(1.95rem + max(var(--pin-rows), 3) * var(--pin-row-height));
  --free-height: calc(100dvh - var(--gauge-height));
  position: relative;
  display: grid;
  grid-template-columns: minmax(16rem, 19.5rem) minmax(20rem, 1fr) minmax(23rem, 26rem);
  align-items: center;
  gap: 2rem;
}

.desk { display: grid; gap: 1rem }

.easel { display: grid; justify-items: center; gap: 0.5rem }
figure { position: relative; display: grid; justify-items: center }

/* This lies on the top of the frame, so it takes no room from any layout. */
.passion {
  position: absolute;
  top: -0.1rem;
  padding: 0 0.5em;
  border-radius: 0.2rem;
  background: var(--bad);
  box-shadow: 0 0.1rem 0.2rem #0008;
  color: white;
  font-size: 0.75rem;
  font-weight: 700;
  line-height: 1.4;
  white-space: nowrap;
}

@media (min-width: 44rem) and (min-height: 38rem) {
  .passion { font-size: 1rem }
}

.canvas {
  width: clamp(13rem, (var(--free-height) - 15.6rem) * 0.824, 26rem);
  max-width: 100%;
  overflow: visible;
  box-shadow: 0 0.6rem 1.6rem #000a;
}

figcaption { z-index: 1; min-width: 11rem; margin-top: -1.1rem; font-size: 1.15rem }

.brush { transition: translate 0.3s ease-out }
.brush.busy { transition-duration: 0.05s }
.wrist { transform: rotate(35deg) translateX(8px) }
.busy .wrist { transform: rotate(35deg) }

.done { display: grid; place-items: center; height: var(--gauge-height); font-size: 1.15rem; font-style: italic }
.controls { display: grid; align-content: start; min-height: calc(var(--gauge-height) + 5.7rem); gap: 0.4rem; width: min(100%, 28rem) }
#brush { touch-action: none; user-select: none; -webkit-user-select: none; -webkit-touch-callout: none }
.hint { margin-top: 0.25rem; color: var(--faint); font-size: 0.88rem; text-align: center }

@media (any-pointer: coarse) and (any-hover: none) {
  .keys { display: none }
}

@media (prefers-reduced-motion: no-preference) {
  .busy .wrist { animation: dab 0.14s ease-in-out infinite alternate }
}

@keyframes dab {
  to { transform: translate(-3px, -5px) rotate(42deg) }
}

/* This repeats the current line of the letter, where the letter itself is out of sight. */
.request { display: none; text-align: center; line-height: 1.2 }
.request i { display: block; color: var(--gold); font-size: 1.1rem }

@media (max-width: 68rem) {
  .studio {
    grid-template: "easel passengers" "easel apprentice" "letter letter" / minmax(0, 1fr) minmax(23rem, 1fr);
    align-content: start;
    gap: 0.8rem 1.4rem;
  }

  .desk { display: contents }
  .easel { grid-area: easel }
  .studio :global(.passengers) { grid-area: passengers; justify-self: center; width: min(100%, 26rem) }
  .studio :global(.apprentice) { grid-area: apprentice; align-self: start }
  .studio :global(.letter) { grid-area: letter; justify-self: center; max-width: 24rem; margin: 0.8rem 0.4rem }
  .request { display: block }
  .canvas { width: clamp(11rem, (var(--free-height) - 17.6rem) * 0.824, 26rem) }
}

@media (max-width: 44rem) {
  .studio { grid-template: "passengers" "apprentice" "easel" "letter" / minmax(0, 1fr); gap: 0.45rem }
  .canvas { width: clamp(8.5rem, (var(--free-height) - 26.6rem) * 0.824, 18rem) }
  figcaption { min-width: 9rem; margin-top: -0.7rem; font-size: 1rem }
  .easel { gap: 0.3rem }
  .controls { min-height: 0 }
}

/* These are the screens that are too short for the layouts above, with the fullest ship, the tallest
   gauge and the longest remark. test/fitting.mjs tries their edges. All that a painter needs goes on
   one grid that fits the screen, and the hint, the legend and the letter go below. The studio is then
   a container named short-studio, so that each part's own sheet can say how it looks in one. */
@media
  (width <= 44rem) and (height <= 41.35rem),
  (20rem < width <= 44rem) and (height <= 42.35rem),
  (22.5rem < width <= 44rem) and (height <= 43.15rem),
  (24.6rem < width <= 44rem) and (height <= 43.8rem),
  (width <= 56rem) and (height <= 37.8rem),
  (68rem < width < 70rem) and (height <= 40.7rem),
  (68rem < width < 73rem) and (height <= 38.1rem),
  (height <= 36.8rem) {
  .studio {
    container: short-studio / inline-size;
    --pin-row-height: 1rem;
    --gauge-height: calc(1.6rem + max(var(--pin-rows), 3) * var(--pin-row-height));
    --free-height: calc(100dvh - var(--masthead-height) - var(--gauge-height));
    --canvas-width: clamp(8.5rem, (100dvh - var(--masthead-height) - 4.9rem) * 0.824, 36vw);
    --face-height: clamp(3.9rem, var(--free-height) - 9.3rem, 11rem);
    grid-template:
      "canvas passengers" 1fr
      "canvas request"
      "canvas gauge"
      "apprentice button" 2.8rem
      "hint hint"
      "legend legend"
      "letter letter"
      / max(13rem, var(--canvas-width)) minmax(0, 44rem);
    justify-content: center;
    align-self: start;
    gap: 0.25rem 0.8rem;
  }

  .desk, .easel, .controls { display: contents }
  figure { grid-area: canvas }
  .canvas { width: var(--canvas-width) }
  figcaption { min-width: 8.5rem; margin-top: -0.7rem; padding: 0 0.3rem; font-size: 0.92rem; white-space: nowrap }
  .request { display: block; grid-area: request; overflow: hidden; font-size: 0.85rem; text-overflow: ellipsis; white-space: nowrap }
  .request i { display: inline; font-size: inherit }
  .done, .studio :global(.gauge) { grid-area: gauge }
  button.grand { grid-area: button; min-height: 2.8rem; padding: 0 0.5rem; font-size: 1.1rem }
  .hint { grid-area: hint; margin-top: 0.5rem }
  .studio :global(.apprentice) { grid-area: apprentice; align-self: stretch }
  .studio :global(.letter) { grid-area: letter; justify-self: center; max-width: 24rem; margin: 0.8rem 0.4rem }

  @media (width < 41rem) and (orientation: portrait) {
    .studio {
      --canvas-width: clamp(8.5rem, (var(--free-height) - var(--face-height) - 9.4rem) * 0.824, 58vw);
      --face-height: min(5.8rem, 22vw);
      grid-template:
        "passengers passengers"
        "canvas request" 1fr
        "canvas apprentice" 6rem
        "gauge gauge"
        "button button" 2.8rem
        "hint hint"
        "legend legend"
        "letter letter"
        / var(--canvas-width) minmax(0, 1fr);
      column-gap: 0.5rem;
    }

    .request { white-space: normal }
    .request i { display: block; font-size: 1rem }
  }
}
