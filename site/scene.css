/* The light at each ledge. The day goes on as the ledges get wilder. */
.at-harbor {
  --sky-top: #6fa9cf; --sky-middle: #c9dbe0; --sky-low: #ffdcb4;
  --sun: #fff7df; --sun-x: 400px; --sun-y: -95px; --cloud: #fff3e6a0;
  --far-sea: #8fc3c9; --shallows: #14859a; --depths: #0a4463;
  --haze: #c4bcc8; --rock: #8a7f86; --rock-light: #b3a29c; --rock-dark: #5c5868;
  --leaf: #4f7d68; --ink: #14314a;
}

.at-lighthouse {
  --sky-top: #3f9bdc; --sky-middle: #93d0f0; --sky-low: #e4f6f8;
  --sun: #fffef2; --sun-x: -560px; --sun-y: -600px; --cloud: #ffffffc0;
  --far-sea: #55b4d4; --shallows: #0b7fb0; --depths: #073e70;
  --haze: #a5c9dc; --rock: #66717f; --rock-light: #939ca3; --rock-dark: #414b5e;
  --leaf: #5c9a5b; --ink: #0c2c4a;
}

.at-tooth {
  --sky-top: #58b5bd; --sky-middle: #bfe2cf; --sky-low: #fff0bd;
  --sun: #fffbe2; --sun-x: 640px; --sun-y: -210px; --cloud: #fffbe8a0;
  --far-sea: #72cdbd; --shallows: #0b9c98; --depths: #07505f;
  --haze: #cfcfae; --rock: #b9683f; --rock-light: #e09a5c; --rock-dark: #7d4234;
  --leaf: #6d8a3d; --ink: #12383f;
}

.at-pine {
  --sky-top: #2f2a66; --sky-middle: #8a4a86; --sky-low: #ffa66b;
  --sun: #ffe2a1; --sun-x: 330px; --sun-y: -28px; --cloud: #ffab9150;
  --far-sea: #b9708b; --shallows: #4a3a83; --depths: #1a1a47;
  --haze: #a35f86; --rock: #3b2a52; --rock-light: #6b4166; --rock-dark: #261d3f;
  --leaf: #1d3542; --ink: #fff3e2;
}

.at-arch {
  --sky-top: #070d2b; --sky-middle: #16295c; --sky-low: #3c6494;
  --sun: #f1f4e4; --sun-x: -470px; --sun-y: -270px; --cloud: #9db7e81c; --stars: 0.85;
  --far-sea: #2c5584; --shallows: #123a6b; --depths: #050f2e;
  --haze: #294673; --rock: #18213f; --rock-light: #35487a; --rock-dark: #0d142c;
  --leaf: #12303f; --ink: #eef4ff;
}

.sky-top { stop-color: var(--sky-top) }
.sky-middle { stop-color: var(--sky-middle) }
.sky-low { stop-color: var(--sky-low) }
.glow { stop-color: var(--sun) }
.sun { translate: var(--sun-x) var(--sun-y); fill: var(--sun) }
.stars { fill: white; opacity: var(--stars, 0) }
.clouds { fill: var(--cloud) }
.far-islands { fill: var(--haze); opacity: 0.55 }
.islands { fill: var(--haze) }
.sails { fill: var(--sun) }

.far-sea { fill: var(--far-sea) }
.wave-row { fill: var(--shallows); fill-opacity: 0.08; stroke: var(--sky-low); stroke-opacity: 0.3; stroke-width: 1.5 }
.glitter { translate: var(--sun-x); fill: var(--sun); opacity: 0.45 }
.shallows { stop-color: var(--shallows) }
.depths { stop-color: var(--depths) }
.near-sea { stroke: white; stroke-opacity: 0.6; stroke-width: 3 }

.rock { fill: var(--rock) }
.rock-shadows { fill: var(--rock-dark); opacity: 0.45 }
.rock-lights { fill: var(--rock-light); opacity: 0.4 }
.rock-rim { fill: none; stroke: var(--rock-light); stroke-linejoin: round }
.concrete, .goat { fill: #fff6e8 }
.shaded-concrete { fill: #dccdc4 }
.shadow { fill: #27406a; opacity: 0.16 }
.red-paint { fill: #d9453f }
.iron { fill: #2c3a52 }
.lamp { fill: #ffe9a3 }
.timber { fill: #a8703f }
.bark { fill: #2b1a30 }
.needles { fill: var(--leaf) }
.railing, .rungs, .horns { fill: none; stroke: #2c3a52; stroke-width: 5; stroke-linejoin: round }
.rungs { stroke-width: 40; stroke-dasharray: 4 28 }
.masonry { stroke: var(--rock-dark); stroke-width: 40; stroke-dasharray: 98 10; opacity: 0.3 }
.lifebuoy { fill: none; stroke: #d9453f; stroke-width: 16; stroke-dasharray: 34 8.4 }
.house-0 { fill: #f0b98d }
.house-1 { fill: #dd9a94 }
.house-2 { fill: #f1dca7 }
.house-3 { fill: #a9c3c0 }
.roof { fill: #b56a5c }
.windows { fill: #5c5868; opacity: 0.55 }

.ruler { fill: var(--ink); font: 600 24px var(--font-sans); text-anchor: end; opacity: 0.6 }
.ruler path { stroke: var(--ink); stroke-width: 3; stroke-linecap: round }
