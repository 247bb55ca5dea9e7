.studio {
  display: grid;
  grid-template-columns: minmax(16rem, 19.5rem) minmax(20rem, 1fr) minmax(23rem, 26rem);
  align-items: center;
  gap: 2rem;
}

.desk { display: grid; gap: 1rem }

/* The gauge is as tall as the portrait's most crowded feature needs, so the button never moves
   between strokes. The canvas gives up the room. */
.easel {
  --pin-row-height: 1.15rem;
  --gauge-height: calc(1.95rem + max(var(--pin-rows), 3) * var(--pin-row-height));
  --free-height: calc(100dvh - var(--gauge-height));
  display: grid;
  justify-items: center;
  gap: 0.5rem;
}

figure { display: grid; justify-items: center }

.canvas {
  width: clamp(13rem, (var(--free-height) - 15.6rem) * 0.824, 26rem);
  max-width: 100%;
  overflow: visible;
  box-shadow: 0 0.6rem 1.6rem #000a;
}

figcaption { z-index: 1; min-width: 11rem; margin-top: -1.1rem; font-size: 1.15rem }

.brush { transition: translate 0.3s ease-out }
.brush.busy { transition-duration: 0.05s }
.wrist { transform: rotate(35deg) translateX(8px) }
.busy .wrist { transform: rotate(35deg) }

.done { display: grid; place-items: center; height: var(--gauge-height); font-size: 1.15rem; font-style: italic }
.controls { display: grid; align-content: start; min-height: calc(var(--gauge-height) + 5.7rem); gap: 0.4rem; width: min(100%, 28rem) }
#brush { touch-action: none; user-select: none; -webkit-user-select: none; -webkit-touch-callout: none }
.hint { margin-top: 0.25rem; color: var(--faint); font-size: 0.88rem; text-align: center }

@media (prefers-reduced-motion: no-preference) {
  .busy .wrist { animation: dab 0.14s ease-in-out infinite alternate }
}

@keyframes dab {
  to { transform: translate(-3px, -5px) rotate(42deg) }
}

/* This repeats the current line of the letter, where the letter itself is out of sight. */
.request { display: none; text-align: center; line-height: 1.2 }
.request i { display: block; color: var(--gold); font-size: 1.1rem }

@media (max-width: 68rem) {
  .studio {
    grid-template: "easel passengers" "easel apprentice" "letter letter" / minmax(0, 1fr) minmax(23rem, 1fr);
    align-content: start;
    gap: 0.8rem 1.4rem;
  }

  .desk { display: contents }
  .easel { grid-area: easel }
  .studio :global(.passengers) { grid-area: passengers; justify-self: center; width: min(100%, 26rem) }
  .studio :global(.apprentice) { grid-area: apprentice; align-self: start }
  .studio :global(.letter) { grid-area: letter; justify-self: center; max-width: 24rem; margin: 0.8rem 0.4rem }
  .request { display: block }
  .canvas { width: clamp(11rem, (var(--free-height) - 17.6rem) * 0.824, 26rem) }
}

@media (max-width: 44rem) {
  .studio { grid-template: "passengers" "apprentice" "easel" "letter" / minmax(0, 1fr); gap: 0.45rem }
  .canvas { width: clamp(8.5rem, (var(--free-height) - 26.6rem) * 0.824, 18rem) }
  figcaption { min-width: 9rem; margin-top: -0.7rem; font-size: 1rem }
  .easel { gap: 0.3rem }
  .controls { min-height: 0 }
}
