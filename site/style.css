@import "stet/look";

@palette { color: #d9a93c; gray: warm }

:root {
  --font-sans: "Iowan Old Style", "Palatino Linotype", Palatino, "Book Antiqua", Georgia, "Liberation Serif", serif;
  --font-heading: var(--font-sans);
  --font-size: 1rem;
  --wall: #17302c;
  --paper: #f6ecd4;
  --ink: #33211a;
  --faded-ink: #6f5a48;
  --cream: #f4e9cf;
  --faint: #bfcab8;
  --gold: #e6bd5a;
  --highlight: #f5d778;
  --bad: #b02a24;
  --good: #23703f;
  --lift: 0 0.3rem 0.9rem #0007;
}

body {
  background:
    radial-gradient(ellipse at 50% 30%, #ffe9a81f, #0000 55%, #0006),
    repeating-linear-gradient(90deg, #ffffff07 0 2.5rem, #0000 2.5rem 5rem),
    var(--wall);
  color: var(--cream);
}

h1, h2, h3, p, figure { margin: 0 }
h1, h2, h3 { letter-spacing: 0 }
h2 { color: var(--gold); font-size: 1.15rem; font-style: italic; font-weight: 400; text-align: center }

/* The one button on each screen that moves the game on. */
button.grand {
  min-height: 3.3rem;
  padding: 0.4rem 1.8rem;
  border: 1px solid #f7e2a4;
  border-radius: 0.5rem;
  background: linear-gradient(#f3d47e, #d9a53a);
  box-shadow: 0 0.25rem 0 #7a5416, var(--lift);
  color: var(--ink);
  font-size: 1.25rem;
  font-weight: 700;
  white-space: normal;
}

button.grand:hover { filter: brightness(1.06) }
button.grand:focus-visible { outline: 2px solid var(--cream); outline-offset: 3px }

button.grand.held {
  border-color: #e08a80;
  background: linear-gradient(#a62c34, #bd3c42);
  box-shadow: none;
  color: white;
  translate: 0 0.25rem;
}

.plaque {
  padding: 0.15rem 0.9rem;
  border: 1px solid #7a5416;
  border-radius: 0.2rem;
  background: linear-gradient(#f7e4ab, #dfb555);
  box-shadow: 0 0.15rem 0.3rem #0008;
  color: var(--ink);
  font-weight: 700;
  font-variant-numeric: tabular-nums lining-nums;
  text-align: center;
}
