.cover { flex-wrap: wrap; gap: 0.2rem; min-width: 8.3rem; }
.end-name { flex: 1; }

.estimate {
  padding: 0.1rem 0.45rem;
  border: 1px solid #aebccb;
  border-radius: 0.3rem;
  color: #33465c;
  background: repeating-linear-gradient(55deg, #dfe7ef 0 2px, white 2px 6px);
  font-size: 0.75rem;
  white-space: nowrap;
}

.beyond { border-color: #d9a07c; color: #8f3f10; background: repeating-linear-gradient(55deg, #fbe5d6 0 2px, white 2px 6px); }

section :global(tbody tr:last-child > *) { border-top: 2px solid #12305a; font-weight: 700; }
