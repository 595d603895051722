.bar rect { transition: height var(--glide); }
.bar .water { fill: #2a6cb5; stroke: var(--night); stroke-width: 1.5; }
.bar text { fill: white; font-size: 11px; text-anchor: middle; }

.mean { pointer-events: none; transition: translate var(--glide); }
.mean line { stroke: white; stroke-dasharray: 5 4; }
.mean text { fill: white; font-size: 12px; }

.bar.lit .water { fill: var(--lamp); }
.bar.lit text { fill: var(--lamp); }

@container (max-width: 30rem) {
  .bar text, .mean text { font-size: calc(12px * var(--lettering)); }
  .bar .tight { display: none; }
}
