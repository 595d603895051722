.place { min-width: 1.1em; }

svg { display: inline-block; width: clamp(7rem, 15vw, 20rem); height: 1.6rem; vertical-align: middle; }
rect { fill: #12407c; transition: x var(--glide), width var(--glide); }
rect.less { fill: #58aee6; }
line { stroke: #526173; vector-effect: non-scaling-stroke; }

/* With no column for a stake's ground, the others each come one sooner. */
section:not(.by-line) :global(tr > :nth-child(3)), .by-line :global(tr > :nth-child(2)) { min-width: 0; text-align: center; }

/* A phone has little room, but a stake's ground stays, since the keyboard has no other way to it. */
@media (max-width: 40rem) {
  section:not(.by-line) :global(tr > :nth-child(5)) { display: none; }
  svg { width: 3rem; }
  section :global(tr > :nth-child(4)) { padding-inline-end: 0.5rem; }
}
