.review { grid-area: review; display: grid; grid-template-columns: minmax(0, 1fr) auto; gap: 0 0.75rem; align-items: center; height: var(--review-height); padding: 0 0.75rem; border-bottom: 1px solid var(--border) }
.waiting { grid-column: 1 / -1; margin: 0; color: var(--muted-foreground); font: italic 0.95rem var(--font-heading); text-align: center }
.moment { display: flex; align-items: center; gap: 0.6rem }
.track { position: relative; flex: 1; display: flex; min-width: 0 }
.track input { width: 100% }

/* The middle of the thumb stops half its width short of each end. */
.mark { position: absolute; top: -0.35rem; left: calc(8px + var(--share) * (100% - 16px)); translate: -50%; border: 6px solid transparent; border-top: 9px solid #e0a100; border-bottom: 0; pointer-events: none }
.advice { margin: 0; font: 1.05rem/1.15 var(--font-heading) }
.time { font-weight: 600; font-variant-numeric: tabular-nums; white-space: nowrap }
