.reading {
  display: inline-grid;
  grid-template-columns: 1.4rem auto;
  gap: 2px 0;
  place-items: center;
  color: var(--primary-text);
}

.drill { display: grid; place-items: center; width: 1.4rem; height: 1.75rem; min-height: 0; padding: 0; color: #8a98a8; opacity: 0.45; }
.reading:is(:hover, :focus-within) .drill { opacity: 1; }
.drill[aria-pressed="true"] { color: inherit; opacity: 1; }
