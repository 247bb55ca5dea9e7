.figure { stroke: #3a2418; stroke-width: 2.2; stroke-linejoin: round; stroke-linecap: round }
.shade { fill: #7a3a1a; opacity: 0.14; stroke: none }
.blush { fill: #e2574c; opacity: 0.24; stroke: none }
.crease { fill: none; stroke-width: 1.6 }
.pupil { fill: #33211a; stroke: none }
.glint { fill: #fff; stroke: none }
.eyebrow { fill: none; stroke-width: 3.2 }
.mouth { fill: #8a3428; opacity: 0.35; stroke: none }

/* The living blink, and paintings don't. */
@media (prefers-reduced-motion: no-preference) {
  :global(.alive) .lid { animation: blink 5.3s var(--blink-delay, 0s) infinite }
}

@keyframes blink {
  0%, 96%, 100% { transform: none }
  98% { transform: scaleY(0.1) }
}
