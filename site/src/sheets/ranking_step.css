.place { min-width: 1.1em; }

svg { display: inline-block; width: clamp(7rem, 15vw, 20rem); height: 1.6rem; vertical-align: middle; }
rect { fill: #12407c; transition: x var(--glide), width var(--glide); }
rect.less { fill: #58aee6; }
line { stroke: #526173; vector-effect: non-scaling-stroke; }

section :global(tr > :nth-child(3)) { text-align: center; }
