.reading {
  display: inline-grid;
  grid-template-columns: 1.25rem auto;
  gap: 2px 0;
  margin-inline-start: -0.4rem;
  place-items: center;
  color: var(--primary-text);
}

.drill { display: grid; place-items: center; width: 1.25rem; height: 1.75rem; min-height: 0; padding: 0; color: #8a98a8; opacity: 0.45; }
.reading:is(:hover, :focus-within) .drill { opacity: 1; }
.drill[aria-pressed="true"] { color: inherit; opacity: 1; }

/* The first column stays put while the visits scroll, so on a phone it has to be narrow. */
@media (max-width: 40rem) {
  em { display: none; }
}
