.confetti { transform-box: fill-box; transform-origin: center }

@media (prefers-reduced-motion: no-preference) {
  .swell { animation: swell 2.3s ease-in-out infinite alternate }
  .flag { animation: unfurl 0.6s ease-out }
  .confetti { animation: fall 3s linear 4 }
}

@keyframes swell { to { translate: -26px 3px } }
@keyframes unfurl { from { opacity: 0; translate: 0 -40px } }
@keyframes fall { to { translate: -30px 340px; rotate: 620deg } }
