@import "stet/look";
@import "./scene.css";

@palette { color: #d92c3a; gray: cool }

:root {
  --font-heading: "Iowan Old Style", "Palatino Linotype", Palatino, Georgia, "Liberation Serif", serif;
  --paper: light-dark(#fbf5e9, #171c26);
  --wash: light-dark(#14314a0f, #ffffff10);
}

body { background: var(--paper) }

.app {
  --review-height: 0px;
  display: grid;
  grid-template: "stage masthead" auto "stage panel" minmax(0, 1fr) "review panel" auto "strip panel" auto / minmax(0, 1fr) 22rem;
  height: 100dvh;
}

/* The bar under the picture keeps one height, so that the picture never changes size in a dive. */
.app.practicing { --review-height: 5rem }

.masthead { grid-area: masthead; display: flex; flex-wrap: wrap; gap: 0.3rem 0.15rem; padding: 1rem 0.5rem 0.3rem 0.6rem }
.masthead h1 { flex: 1 0 100%; margin: 0; padding-left: 0.65rem; font-size: 1.9rem; font-weight: 600; line-height: 1 }
.masthead em { color: var(--primary-text) }

.dive-book { width: min(54rem, 100vw - 2rem); max-width: none }
.dive-book > header { display: flex; align-items: center; justify-content: space-between }
.dive-book h2 { margin: 0; font: 600 1.5rem var(--font-heading) }

.medal::before { content: ""; display: inline-block; width: 0.8em; height: 0.8em; margin-right: 0.35em; border-radius: 50%; background: var(--metal); box-shadow: inset 0 0 0 0.12em #0003 }
.bronze { --metal: #cd8246 }
.silver { --metal: #c3cad3 }
.gold { --metal: #ffcb2e }

@media (max-width: 60rem), (max-height: 32rem) {
  .app { grid-template: "masthead" auto "stage" min(112vw, 88dvh, 100dvh - var(--review-height) - 2px) "review" auto "result" auto "strip" auto "panel" auto / minmax(0, 1fr); height: auto }
  .masthead { align-items: center; padding: 0.4rem 0.5rem 0.4rem 1rem }
  .masthead h1 { flex: 1; padding: 0; font-size: 1.3rem }
}

@media (max-width: 34rem) {
  .app.practicing { --review-height: 7.25rem }
}

@media (prefers-reduced-motion: reduce) {
  * { animation: none !important }
}
