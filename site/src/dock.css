.dock {
  display: grid;
  grid-template: "letter quay" / 19.5rem minmax(0, 1fr);
  align-content: center;
  align-items: center;
  gap: 1.4rem 2rem;
}

.dock :global(.letter) { grid-area: letter }

/* The quay is never taller than the screen. The view of the ship gives up the room. */
.quay {
  display: grid;
  grid-area: quay;
  align-self: start;
  grid-template: minmax(0, 1fr) auto / minmax(0, 1fr);
  gap: 0.6rem;
  height: clamp(18rem, 100dvh - var(--masthead-height) - 1rem, 44rem);
}

.pier {
  display: grid;
  grid-template: "view" minmax(0, 1fr) "crowd" auto / minmax(0, 1fr);
  overflow: hidden;
  border-radius: 0.4rem;
  background: repeating-linear-gradient(#8f5f36 0 1.3rem, #4d301c 0 calc(1.3rem + 2px));
  box-shadow: var(--lift);
}

.mooring { grid-area: view; width: 100%; height: 100% }
h2.plaque { z-index: 1; grid-area: view; place-self: start; margin: 0.4rem; color: var(--ink); font-size: clamp(0.8rem, 2.4vmin, 1.15rem) }

ul { --face-height: clamp(3.9rem, 50dvh - 6.4rem, 11rem); display: flex; grid-area: crowd; justify-content: center; gap: max(2px, 1.2% - 4px); margin: 0; padding: 0.4rem max(0px, 2% - 8px); list-style: none }
ul :global(.passenger) { container: docked-card / inline-size; position: relative; flex: 0 1 8.6rem }

.choice { display: block; width: 100%; min-height: 0; padding: 0; border-radius: 0; background: var(--highlight); color: var(--ink); font-size: clamp(0.63rem, 22cqw, 0.88rem); font-weight: 700; line-height: 1.6; text-align: center; outline: none }
.choice::after { content: ""; position: absolute; inset: 0 }
.choice:disabled { background: none; color: var(--faded-ink); font-style: italic; font-weight: 400; opacity: 1 }
.choice[aria-pressed="true"] { background: var(--bad); color: white }
ul :global(.passenger):has([aria-pressed="true"]) { box-shadow: 0 0 0 3px var(--bad); z-index: 1 }
ul :global(.passenger):has(:focus-visible) { outline: 3px solid white; z-index: 2 }

.offer { display: grid; grid-template-columns: minmax(0, 1fr) 19rem; align-items: center; gap: 0.6rem 1rem; line-height: 1.25 }
.passion { color: var(--gold); font-weight: 700 }
.refusal { color: #ff9a88 }
button.grand { padding-inline: 0.4rem; font-size: 1.15rem }

@media (max-width: 68rem) {
  .dock { grid-template: "quay" "letter" / minmax(0, 1fr); align-content: start }
  .dock :global(.letter) { justify-self: center; max-width: 24rem; margin-inline: 0.4rem }
}

@media (max-width: 41rem) {
  .offer { grid-template-columns: minmax(0, 1fr); text-align: center }
}
