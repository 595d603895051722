.leg { white-space: nowrap; }

.depths { display: grid; align-items: center; width: clamp(4.5rem, 24vw, 30rem); }
.depths div { grid-area: 1 / 1; border-radius: 0 4px 4px 0; transition: width var(--glide); }
.of-ice { height: 16px; background: #cbe9fa; }
.of-water { height: 6px; background: #2a6cb5; }
