svg { --lettering: 1; flex: 1 1 auto; max-height: 75dvh; width: 100%; min-height: 0; overflow: visible; user-select: none; }
polyline { fill: none; stroke-linejoin: round; stroke-linecap: round; }

.ridge { opacity: 0.7; }
.contour { stroke: #9cc3f0; stroke-opacity: 0.1; }
.ice { fill: #bfeaff; filter: drop-shadow(0 0 22px #3fb4ffcc); }
.patch { fill: var(--tint); opacity: 0.62; }
.shade { stroke: #0b56b8; opacity: 0.85; filter: blur(14px); }
.flow-line { stroke: white; stroke-opacity: 0.35; }
.surface { stroke: white; stroke-width: 2.2; filter: drop-shadow(0 0 5px #aee6ff); }

.carried { stroke: #bfeaff; stroke-width: 2; stroke-dasharray: 6 5; }
.spanned { fill: #bfeaff; filter: drop-shadow(0 0 5px #3fb4ff); }

.patch, .ribbon rect, .spanned { transition: x var(--glide), width var(--glide); }
.ribbon rect { fill: var(--tint); }
.ribbon text { transition: translate var(--glide); }
.ribbon text, .pole text { fill: var(--night); font-size: 13px; font-weight: 700; text-anchor: middle; }

.stake { cursor: pointer; filter: drop-shadow(0 0 5px var(--tint)); }
.stake * { transition: fill 0.3s, stroke 0.3s; }
.stake line { stroke: var(--tint); stroke-width: 2; }
.stake .grip { stroke: transparent; stroke-width: 30; stroke-linecap: butt; }
.stake circle { fill: white; }
.stake rect { fill: var(--tint); stroke: var(--tint); stroke-width: 1.5; }
.stake text { font-size: calc(13px * var(--lettering)); }

.stake:is(.unknown, .off) { filter: none; }
.stake.off { --tint: #7f93ad; }
.stake.off text { text-decoration: line-through; }
.stake:is(.unknown, .off) :is(rect, circle) { fill: var(--night); }
.stake:is(.unknown, .off) text { fill: var(--tint); }
.stake.unknown :is(rect, line) { stroke-dasharray: 3 3; }
.stake.lit, .ribbon.lit { --tint: var(--lamp); }
.handle { outline: none; }
.handle:is(:hover, :focus-visible) rect { stroke: white; stroke-width: 3; }

@media screen and (min-width: 64rem) {
  svg { --is-fitted: 1; }
}

/* The drawing shrinks with the panel, so its lettering has to grow to stay readable. */
@container (max-width: 30rem) {
  svg { --lettering: 1.45; }
  .ribbon text { font-size: calc(12px * var(--lettering)); }
}
