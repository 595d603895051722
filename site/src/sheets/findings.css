.findings { display: grid; grid-template-columns: repeat(auto-fit, minmax(min(18.5rem, 100%), 1fr)); gap: 0.75rem; margin-bottom: -0.75rem; }
.findings:empty { display: none; }

article {
  display: grid;
  grid-template-columns: 1fr auto;
  place-content: start stretch;
  align-items: center;
  gap: 0.4rem;
  padding: 0.75rem 0.8rem;
  border: 1px solid #c5dcef;
  border-radius: 0.6rem;
  background: #e9f3fb;
}

article h2 { font: 600 1rem var(--font-sans); }
p { grid-column: 1 / -1; }
