.review { grid-area: review; display: grid; grid-template-columns: minmax(0, 1fr) auto; gap: 0 0.75rem; align-items: center; height: var(--review-height); padding: 0 0.75rem; border-bottom: 1px solid var(--border) }
.waiting { grid-column: 1 / -1; margin: 0; color: var(--muted-foreground); font: italic 0.95rem var(--font-heading); text-align: center }
.moment { display: flex; align-items: center; gap: 0.6rem }
.moment input { flex: 1; min-width: 0 }
.time { font-weight: 600; font-variant-numeric: tabular-nums; white-space: nowrap }
