@import "stet/look";
@import "./scene.css";

@palette { color: #d92c3a; gray: warm }

:root {
  --font-heading: "Iowan Old Style", "Palatino Linotype", Palatino, Georgia, "Liberation Serif", serif;
  --paper: light-dark(#fbf5e9, #171c26);
}

body { background: var(--paper) }

.app {
  display: grid;
  grid-template: "stage panel" minmax(0, 1fr) "strip panel" auto / minmax(0, 1fr) 22rem;
  height: 100dvh;
}

aside { grid-area: panel }

@media (prefers-reduced-motion: reduce) {
  * { animation: none !important }
}
