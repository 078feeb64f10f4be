.postcards { align-self: center; display: block; width: 100%; border-radius: 10px; user-select: none }

/* Noon, sunset, night and dawn. */
.sky-0 {
  --zenith: #58b4dd; --horizon: #e2f4ec; --sun: #ffe27a; --cloud: #fff; --star: transparent;
  --far: #a3cfc0; --near: #7db893; --sea: #2b8bb5; --window: #fffaf0; --roof: #8a4438;
}
.sky-1 {
  --zenith: #c4507e; --horizon: #ffcf87; --sun: #fff0c2; --cloud: #ffc6ad; --star: transparent;
  --far: #c97b7f; --near: #8f5275; --sea: #6a4682; --window: #fff2c9; --roof: #522a45;
}
.sky-2 {
  --zenith: #141c4a; --horizon: #44549b; --sun: #f3f0dc; --cloud: #4a5796; --star: #fff;
  --far: #2b376f; --near: #1d2755; --sea: #111a40; --window: #fff3a8; --roof: #8b93c9;
}
.sky-3 {
  --zenith: #8c8fd9; --horizon: #ffe0d2; --sun: #fff8e6; --cloud: #f6e3f2; --star: #fff8;
  --far: #b9aad6; --near: #8f97c4; --sea: #6484bd; --window: #fffaf0; --roof: #5c4a73;
}

.paper { fill: var(--paper) }
.zenith { stop-color: var(--zenith) }
.horizon { stop-color: var(--horizon) }
.stars { stroke: var(--star); stroke-width: 7; stroke-linecap: round }
.sun, .halo { fill: var(--sun) }
.halo { fill-opacity: 0.25 }
.clouds { fill: var(--cloud) }
.far-hills { fill: var(--far) }
.near-hills { fill: var(--near) }
.sea { fill: var(--sea) }
.ripples { stroke: #fff5; stroke-width: 2; stroke-linecap: round; stroke-dasharray: 26 44 12 30 }
.quay { fill: #dcc9a3 }

.wall { fill: var(--note) }
.roof { fill: var(--roof) }
.windows { fill: var(--window) }
.trunk { stroke: #5b4031; stroke-width: 3 }
.leaves { fill: #34704f }

/* A row of round dots along an edge makes a perforation. */
.gap, .cut-edge { stroke-width: 20; stroke-linecap: round; stroke-dasharray: 0 20 }
.gap { fill: var(--desk); stroke: var(--desk) }
.cut-edge { fill: var(--paper); stroke: var(--paper) }
.hole { cursor: zoom-in }
.cast-shadow { fill: #08161c38 }

/* Precise text scales smoothly in a dive, without being laid out again for each frame. */
text { font-family: var(--font-heading); text-anchor: middle; text-rendering: geometricPrecision }
.greeting { font-size: 33px; font-style: italic; fill: var(--ink) }
.stamp-edge {
  fill: #fff; stroke: #fff; stroke-width: 6; stroke-linecap: round; stroke-dasharray: 0 8;
}
.stamp { fill: var(--airmail-red) }
.stamp-value { font-size: 24px; font-weight: bold; fill: #fff }
.stamp-unit { font-size: 12px; letter-spacing: 1.5px; fill: #fff }
.postmark { fill: none; stroke: #1d2b3655; stroke-width: 2 }

.lit { fill: #fff5; stroke: #fff; stroke-width: 4; stroke-linejoin: round }
.balloon { transition: translate 90ms ease-out; pointer-events: none }
.balloon.setting-off { transition: none }
.balloon text { font: bold 26px var(--font-sans); fill: var(--ink) }
.envelope { fill: var(--note); stroke: #fff; stroke-width: 3 }
.basket { fill: none; stroke: #6b4a35; stroke-width: 2.5 }
.chime {
  fill: var(--note);
  opacity: 0;
  transform-box: fill-box;
  transform-origin: center;
  animation: chime 500ms ease-out;
}

@keyframes chime {
  from { opacity: 0.8 }
  to { scale: 2.4 }
}

@media (prefers-reduced-motion: reduce) {
  .camera { transform: none }
  .balloon { transition: none }
  .chime { animation: none }
}
