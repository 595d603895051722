figure {
  margin: 0;
  border-radius: 0.75rem;
  color: var(--mist);
  background: radial-gradient(85% 70% at 38% 42%, #12305a, transparent), var(--night);
  print-color-adjust: exact;
  break-inside: avoid;
}

svg { display: block; width: 100%; max-width: none; user-select: none; }

.axis text { fill: var(--mist); font-size: 12px; }
.axis .title { fill: #dbe9f8; font-weight: 600; }
.axis line { stroke: #9cc3f0; stroke-opacity: 0.12; }
.axis .base { stroke-opacity: 0.5; }

.column rect { transition: y var(--glide), height var(--glide); }
.cap { fill: #6cb8ff; }
.column.lit .cap { fill: var(--lamp); }
.column.lit .depth { fill: var(--lamp); fill-opacity: 0.3; }

clipPath rect { transition: x var(--glide), width var(--glide); }
.fit { pointer-events: none; filter: drop-shadow(0 0 5px #aee6ff); }
.fit path { fill: none; stroke: white; stroke-width: 2.4; transition: d var(--glide), stroke 0.3s; }
.fit .dashed { stroke-width: 1.8; stroke-dasharray: 6 6; }
.fit.lit path { stroke: var(--lamp); }

.dot { cursor: pointer; transition: translate var(--glide); }
.dot.lit { --tint: var(--lamp); }
.dot :is(text, .thread) { fill: var(--tint); }
.dot text { font-size: 12px; font-weight: 700; stroke: var(--night); stroke-opacity: 0.7; stroke-width: 3; stroke-linejoin: round; paint-order: stroke; }
.thread { opacity: 0.6; pointer-events: none; }
.knob { outline: none; }
.grip { fill: transparent; }
.mark { fill: var(--tint); stroke: var(--tint); stroke-width: 2; filter: drop-shadow(0 0 1px var(--night)) drop-shadow(0 0 5px var(--tint)); transition: fill 0.3s, stroke 0.3s; }
.dot.off .mark { fill: var(--night); filter: none; }
.dot.off text { font-weight: 400; }
.knob:hover .grip { fill: #ffffff22; }
.knob:focus-visible .mark { outline: 2px solid white; outline-offset: 3px; }

figcaption { display: flex; flex-wrap: wrap; justify-content: center; gap: 0.2rem 1.1rem; margin: 0; padding: 0.3rem 1rem 0.9rem; color: inherit; font-size: 0.78rem; }
figcaption span { display: inline-flex; align-items: center; gap: 0.4rem; }
.key-dot { width: 0.65rem; height: 0.65rem; border-radius: 50%; background: #74e2f7; box-shadow: 0 0 6px #74e2f7; }
.key-band { width: 0.8rem; height: 0.8rem; border-top: 2px solid #6cb8ff; background: #2a6cb5aa; }
.key-line { width: 1.3rem; height: 2px; background: linear-gradient(to right, white 50%, transparent 0 65%, white 0 80%, transparent 0 90%, white 0); }
