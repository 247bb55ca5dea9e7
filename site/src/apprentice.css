.apprentice {
  min-height: 5.2rem;
  padding: 0.5rem 0.9rem;
  border-radius: 0.9rem 0.9rem 0.9rem 0.1rem;
  background: #0b1b18b3;
  line-height: 1.3;
  transition: background-color 0.3s;
}

.uneasy { background: #6e5010 }
.alarmed { background: #85232a }
small { color: inherit; font-size: 0.85rem; opacity: 0.8 }
p { font-size: 1.08rem; font-style: italic }

@media (max-width: 44rem) {
  .apprentice { display: grid; place-items: center; min-height: 2.2rem; padding: 0 0.5rem; line-height: 1.1; text-align: center }
  small { display: none }
  p { font-size: 0.95rem }
}

/* studio.css says which screens are short. */
@container short-studio (width > 0) {
  .apprentice { display: grid; place-items: center; min-height: 0; padding: 0 0.4rem; line-height: 1.1; text-align: center }
  small { display: none }
  p { font-size: 0.88rem }
}
