@import "stet/look";

@palette { color: #d9a93c; gray: warm }

:root {
  --font-sans: "Iowan Old Style", "Palatino Linotype", Palatino, "Book Antiqua", Georgia, "Liberation Serif", serif;
  --font-heading: var(--font-sans);
  --font-size: 1rem;
  --wall: #17302c;
  --paper: #f6ecd4;
  --ink: #33211a;
  --faded-ink: #6f5a48;
  --cream: #f4e9cf;
  --faint: #bfcab8;
  --gold: #e6bd5a;
  --highlight: #f5d778;
  --bad: #b02a24;
  --good: #23703f;
  --lift: 0 0.3rem 0.9rem #0007;
}

body {
  background:
    radial-gradient(ellipse at 50% 30%, #ffe9a81f, #0000 55%, #0006),
    repeating-linear-gradient(90deg, #ffffff07 0 2.5rem, #0000 2.5rem 5rem),
    var(--wall);
  color: var(--cream);
}

h1, h2, h3, p, figure { margin: 0 }
h1, h2, h3 { letter-spacing: 0 }
h2 { color: var(--gold); font-size: 1.15rem; font-style: italic; font-weight: 400; text-align: center }
