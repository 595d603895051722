.masthead { display: flex; flex-wrap: wrap; align-items: center; justify-content: space-between; gap: 0.35rem 1rem; padding: 1.5rem var(--gutter) 1.25rem; }
h1 { margin: 0; font-size: clamp(1.7rem, 2.4vw, 2rem); font-weight: 500; letter-spacing: -0.02em; }
p { flex-basis: 100%; margin: 0; }
p:not(.alert) { color: var(--muted-foreground); }
.tools { gap: 0.25rem; }

@media print {
  .tools { display: none; }
}
