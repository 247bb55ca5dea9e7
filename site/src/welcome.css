.welcome {
  display: flex;
  flex-wrap: wrap;
  grid-row: 1 / -1;
  justify-content: center;
  align-content: center;
  align-items: center;
  gap: 1.2rem 4.5rem;
  padding: 0.5rem;
}

figure { display: grid; justify-items: center }
.sample { width: clamp(12rem, min(34vw, 68dvh), 28rem); box-shadow: 0 0.6rem 1.6rem #000a }
figcaption { z-index: 1; min-width: 15rem; margin-top: -1.1rem; font-size: 1.05rem }

.pitch { display: grid; gap: 1.1rem; max-width: 31rem; line-height: 1.35 }
h1 { color: var(--gold); font-size: clamp(2rem, 4.2vw, 3.3rem); font-style: italic; font-weight: 400; line-height: 1.05 }
.lead { font-size: clamp(1.05rem, 2vw, 1.3rem) }
ol { display: grid; gap: 0.5rem; margin: 0; padding-left: 1.3rem; color: var(--faint); font-size: clamp(1rem, 2vw, 1.1rem) }
li { margin: 0 }
b { color: var(--cream) }
.offer { display: grid; gap: 0.7rem; text-align: center }
.link { justify-self: center; padding: 0.4rem 0.8rem; color: var(--cream); text-decoration: underline }
.best { color: var(--faint); text-align: center }
.damaged, .overtaken { padding: 0.5rem 0.9rem; border-radius: 0.5rem; background: #6e5010; text-align: center }

/* A returning painter knows the rules. Without them there's nothing to scroll, so the buttons stay
   in sight even if a reload restores the last screen's scroll. */
@media (max-width: 62rem), (max-height: 42rem) {
  .returning { flex-wrap: nowrap; gap: 0.8rem 2rem; padding-block: 0 }
  .returning .lead, .returning ol { display: none }
  .returning .pitch { gap: 0.7rem; width: min(100%, 25rem); text-align: center }
  .returning h1 { font-size: 2rem }
}

@media (max-width: 40rem) and (orientation: portrait) {
  .returning { flex-direction: column }
  .returning .sample { width: clamp(4rem, (100dvh - 24rem) * 0.75, 16rem) }
}
