.hint { justify-self: end; color: var(--primary-text); font-size: 0.85rem; font-weight: 600; line-height: 1.25rem; }

.frame { position: relative; }
.frame :global(.ledger) { scrollbar-color: #4f8fc7 #e9f3fb; }

.has-more::after {
  content: "";
  position: absolute;
  inset: 0 0 0 auto;
  width: 2.5rem;
  border-radius: 0 0.6rem 0.6rem 0;
  background: linear-gradient(to right, transparent, #12305a40);
  pointer-events: none;
}

@media print {
  .hint, .has-more::after { display: none; }
}
