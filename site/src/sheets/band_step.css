.cover { flex-wrap: wrap; gap: 0.2rem; min-width: 8.3rem; }

.layout {
  display: grid;
  grid-template-columns: repeat(auto-fit, minmax(max(16rem, 40%), 1fr));
  gap: 0.75rem 1.5rem;
  padding: 0.8rem;
  border: 1px solid var(--border);
  border-radius: 0.6rem;
  background: white;
}

.end-name { flex: 1; }
.with-unit { white-space: nowrap; }

.choice { display: flex; flex-wrap: wrap; align-items: center; justify-content: space-between; gap: 0.5rem 1rem; }
#line-warnings { display: grid; gap: 0.3rem; }
#line-warnings:empty { position: absolute; }
#line-warnings :global(svg) { flex: none; }

.estimate, .held {
  padding: 0.1rem 0.45rem;
  border: 1px solid #aebccb;
  border-radius: 0.3rem;
  color: #33465c;
  background: repeating-linear-gradient(55deg, #dfe7ef 0 2px, white 2px 6px);
  font-size: 0.75rem;
  white-space: nowrap;
}

.beyond { border-color: #d9a07c; color: #8f3f10; background: repeating-linear-gradient(55deg, #fbe5d6 0 2px, white 2px 6px); }
.held { border-color: #7fb2dd; color: #12407c; background: #e9f3fb; }

section :global(tbody tr:last-child > *) { border-top: 2px solid #12305a; font-weight: 700; }

@media (min-width: 40rem) {
  .entry { width: 4.4rem; }
}

/* On a phone, the share gives way so that the contributions stay in sight. */
@media (max-width: 40rem) {
  .cover { min-width: 0; }
  .cover :is(.estimate, .held) { padding-inline: 0.2rem; font-size: 0.68rem; white-space: normal; overflow-wrap: normal; }
  section :global(tr > :first-child) { min-width: 4rem; white-space: normal; }
  section :global(tr > :nth-child(2)) { min-width: 0; }
  section :global(tr > :nth-child(5)) { display: none; }
}
