.harbor {
  grid-column: 1 / -1;
  overflow: hidden;
  border: 0.3rem ridge #d4a23c;
  box-shadow: var(--lift);
}

svg { display: block; width: 100% }
.voyage { translate: 275px 244px }
.heart { fill: #d0424a; stroke: #3a2418; stroke-width: 2.2; transform-box: fill-box; transform-origin: center }

@media (prefers-reduced-motion: no-preference) {
  .voyage { animation: come-in 2.6s ease-out }
  .roll { animation: roll 2s ease-in-out infinite alternate }
  .spouse { animation: step-up 0.7s ease-out }
  .heart { animation: beat 0.6s ease-in-out infinite alternate }
}

@keyframes come-in { from { translate: -230px 244px } }
@keyframes roll { from { rotate: -1.2deg } to { rotate: 1.2deg } }
@keyframes step-up { from { translate: -70px 40px; opacity: 0 } }
@keyframes beat { to { scale: 1.18 } }
