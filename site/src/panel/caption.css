.trace { display: grid; align-content: start; gap: 0.4rem; padding: 0.6rem 1rem; overflow: auto; border: 1px solid #223957; border-radius: 0.75rem; background: #0c1a30; }
.active { border-color: #ffd36666; }
.hints { align-content: safe center; color: var(--mist); }
.hints p { display: grid; grid-template-columns: auto 1fr; align-items: center; gap: 0.7rem; }

header { display: flex; align-items: center; justify-content: space-between; min-height: 1.9rem; }
h2, p, ul { margin: 0; }
strong, li { color: var(--lamp); }
#sum { font-size: 0.92rem; line-height: 1.35; }
ul { display: flex; flex-wrap: wrap; gap: 0.25rem 0.6rem; padding: 0; list-style: none; }
li { display: flex; align-items: center; gap: 0.25rem; margin: 0; font-size: 0.78rem; }
li :global(.tag) { min-width: 0; padding: 0 0.4rem; font-size: 0.75rem; }

.reminder { display: none; padding: 0.35rem 0.8rem; border: 1px solid #35527a; border-radius: 1rem; background: var(--night); pointer-events: none; }

/* The height is fixed, so that the profile doesn't move under the pointer. */
@media screen and (min-width: 64rem) {
  .trace { flex: none; height: clamp(9.25rem, 19dvh, 10rem); }
  .hints:has(+ .active) { display: none; }

  @container (max-width: 30rem) {
    .trace { height: 13rem; }
  }
}

/* On a narrow screen the panel scrolls away, so the answer or the caption rides along the bottom. */
@media screen and (width < 64rem) {
  .reminder { display: block; position: fixed; inset: auto 0.5rem 0.5rem auto; z-index: 10; }
  .active { position: fixed; inset: auto 0.5rem 0.5rem; z-index: 10; max-height: 35dvh; box-shadow: 0 4px 24px #0008; }

  /* It may appear over the very figure that's touched, which would then flicker. */
  .active:not(.pinned) { pointer-events: none; }
}

@media print {
  .hints { display: none; }
}
