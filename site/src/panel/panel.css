.panel {
  container-type: inline-size;
  display: flex;
  flex-direction: column;
  gap: 0.5rem;
  padding: 1.5rem 1.75rem 1.25rem;
  color: #dbe9f8;
  background: radial-gradient(90% 55% at 62% 36%, #12305a, transparent), var(--night);
  print-color-adjust: exact;
}

.eyebrow { gap: 0.1rem; white-space: nowrap; }
.glacier { flex: 1; height: 1.6rem; min-width: 0; min-height: 0; padding: 0 0.25rem; border-color: transparent; color: white; background: none; box-shadow: none; font: inherit; letter-spacing: inherit; text-transform: inherit; text-overflow: ellipsis; }
.glacier:hover { border-color: #35527a; }

p { margin: 0; }
.answer { color: var(--mist); font-size: 1.05rem; line-height: 3.75rem; }

.answer strong {
  color: white;
  font: 400 3.4rem / 1 var(--font-sans);
  letter-spacing: -0.03em;
  text-shadow: 0 0 28px #5cc8ff99;
}

.answer :global(.figure) { padding: 0 0.1em 0 0; background: none; box-shadow: none; text-shadow: inherit; text-underline-offset: 0.12em; }
.answer :global(.figure.lit) { color: var(--lamp); }
.answer .none { font-size: 2.2rem; }
#method, #standing { color: var(--mist); }
#method { margin-top: 0.2rem; }
#method em { color: white; font-style: normal; font-weight: 600; }
#standing b { display: inline-block; border-radius: 0.3rem; color: var(--night); background: #bfeaff; }

@container (max-width: 24rem) {
  #method { font-size: 0.78rem; }
}

@media screen and (min-width: 64rem) {
  .panel { position: sticky; top: 0; height: 100dvh; padding-inline: clamp(0.75rem, 12.5vw - 7.25rem, 1.75rem); }
}

/* On a small laptop, the words above the profile give up some of their room to it. */
@media screen and (min-width: 64rem) and (height < 44rem) {
  .panel { padding-block: 0.6rem 0.75rem; }
  .answer { line-height: 2.75rem; }
  .answer strong { font-size: 2.5rem; }
  .answer .none { font-size: 1.8rem; }
  #method { margin-top: 0; }
}

@media (max-width: 40rem) {
  .panel { padding-inline: 1rem; }
}
