.gallery { display: grid; align-content: center; gap: 1.3rem; text-align: center }
hgroup { display: grid; gap: 0.1rem }
hgroup p { color: var(--faint); font-size: 1.1rem }
h2 { font-size: clamp(1.8rem, 5vw, 2.9rem); line-height: 1.1; outline: none }

ol { display: flex; flex-wrap: wrap; justify-content: center; gap: 1.4rem max(2%, 0.9rem); margin: 0; padding: 0; list-style: none }
li { display: grid; justify-items: center; align-content: start; width: max(8.6rem, min(18%, 28dvh)) }
.work { width: 100%; box-shadow: 0 0.5rem 1.2rem #000a }
.plaque { z-index: 1; margin-top: -0.7rem; padding-inline: 0.5rem }

/* A blunder hangs crooked. */
.blunder .work { rotate: -4deg; filter: saturate(0.6) }

.outcome { display: flex; align-items: center; gap: 0.5rem; margin-top: 0.5rem; line-height: 1.2; text-align: left }
.outcome p { display: grid }
.outcome b { color: var(--gold) }
.bribe { margin-top: 0.3rem; line-height: 1.2 }
.bribe b { white-space: nowrap }
.blunder b, .bribe b { color: #ff9a88 }
.spouse { flex: none; width: 2.8rem; border-radius: 1.4rem 1.4rem 0.2rem 0.2rem; background: var(--paper) }

dl { display: flex; justify-content: center; gap: clamp(1.4rem, 5vw, 3.5rem); margin: 0 }
dt { color: var(--faint); font-size: 1rem; font-weight: 400 }
dd { margin: 0; color: var(--gold); font-size: 1.9rem; font-weight: 700; font-variant-numeric: lining-nums; line-height: 1.1 }

footer { display: flex; flex-wrap: wrap; justify-content: center; align-items: center; gap: 0.9rem 1.6rem }
footer :global(#kept) { width: 100%; max-width: none; margin-bottom: -0.3rem }
.link { color: var(--cream); font-size: 1.05rem; text-decoration: underline }
.notice { width: 100%; max-width: none; min-height: 1.5rem; color: var(--faint); overflow-wrap: anywhere }
