.plan { gap: 0.45rem }
.segmented { display: flex; width: 100% }
.segmented button { flex: 1; padding-inline: 0 }
.spin { display: flex; align-items: center; gap: 0.8rem }
.spin input { flex: 1 }
.spin-number { min-width: 2ch; font-weight: 600; font-variant-numeric: tabular-nums; text-align: end }
.spin-hint { min-height: 2.6em; color: var(--muted-foreground); line-height: 1.3 }
