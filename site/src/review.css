.review {
  grid-area: review;
  display: grid;
  grid-template: "moment dive-on" minmax(0, 1fr) "advice show-me" minmax(0, 1fr) / minmax(0, 1fr) auto;
  gap: 0 0.75rem;
  align-items: center;
  height: var(--review-height);
  padding: 0.2rem 0.75rem;
  border-bottom: 1px solid var(--border);
}

.waiting { grid-area: 1 / 1 / -1 / -1; margin: 0; color: var(--muted-foreground); font: italic 0.95rem var(--font-heading); text-align: center }
.moment { grid-area: moment; display: flex; align-items: center; gap: 0.6rem }
.track { position: relative; flex: 1; display: flex; min-width: 0 }
.track input { width: 100% }
.time { font-weight: 600; font-variant-numeric: tabular-nums; white-space: nowrap }

/* The middle of the thumb stops half its width short of each end. */
.mark { position: absolute; top: calc(50% - 17px); left: calc(8px + var(--share) * (100% - 16px)); translate: -50%; border: 6px solid transparent; border-top: 9px solid #e0a100; border-bottom: 0; pointer-events: none }

.advice { grid-area: advice; margin: 0; font: clamp(0.85rem, 3.9vw, 1rem) / 1.1 var(--font-heading) }
.dive-on { grid-area: dive-on }
.show-me { grid-area: show-me }

/* On an upright phone the slider needs the whole width. */
@media (max-width: 34rem) {
  .review { grid-template: "moment moment" minmax(0, 1fr) "advice dive-on" minmax(0, 1fr) "advice show-me" minmax(0, 1fr) / minmax(0, 1fr) auto }
}
