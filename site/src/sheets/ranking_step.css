.place { min-width: 1.1em; }

svg { display: inline-block; width: clamp(7rem, 24vw - 11.5rem, 20rem); height: 1.6rem; vertical-align: middle; }
rect { fill: #12407c; transition: x var(--glide), width var(--glide); }
rect.less { fill: #58aee6; }
line { stroke: #526173; vector-effect: non-scaling-stroke; }

/* Columns are counted from the end, since a line has none for a stake's ground. */
section :global(tr > :nth-last-child(4)) { text-align: center; }

@media (max-width: 44rem) {
  section :global(thead *) { white-space: normal; }
}

/* A phone has little room, but a stake's ground stays, since the keyboard has no other way to it. */
@media (max-width: 40rem) {
  section :global(tr > :nth-last-child(2)) { display: none; }
  svg { width: 3rem; }

  /* "leaning" goes under its tag, to leave room for the misfit. */
  .cluster { display: grid; grid-template-columns: repeat(3, max-content); row-gap: 0; }
  .cluster em { grid-column: 3; line-height: 1.2; }
  section :global(tr > :nth-last-child(4)) { min-width: 0; }
}
