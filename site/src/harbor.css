.harbor {
  grid-column: 1 / -1;
  overflow: hidden;
  border: 0.3rem ridge #d4a23c;
  box-shadow: var(--lift);
}

svg { display: block; width: 100% }
.voyage { translate: 275px 244px }
.heart { fill: #d0424a; stroke: #3a2418; stroke-width: 2.2; transform-box: fill-box; transform-origin: center }

@media (prefers-reduced-motion: no-preference) {
  .voyage { animation: come-in 2.6s ease-out }
  .roll { animation: roll 2s ease-in-out infinite alternate }
  .spouse { animation: step-up 0.7s ease-out }
  .heart { animation: beat 0.6s ease-in-out infinite alternate }
}

@keyframes come-in { from { translate: -230px 244px } }
@keyframes roll { from { rotate: -1.2deg } to { rotate: 1.2deg } }
@keyframes step-up { from { translate: -70px 40px; opacity: 0 } }
@keyframes beat { to { scale: 1.18 } }

/* An upright phone has room for half of the harbor, so it watches the ship come in and then turns to
   the quay. A wedding doesn't wait for that. */
@media (max-width: 44rem) and (orientation: portrait) {
  svg { width: 180%; max-width: none; translate: -44.4% }
}

@media (max-width: 44rem) and (orientation: portrait) and (prefers-reduced-motion: no-preference) {
  svg:not(:has(.spouse)) { animation: turn-to-quay 3s ease-in-out }
}

@keyframes turn-to-quay { 0%, 65% { translate: 0 } }
