ol, ul { margin: 0; padding: 0; list-style: none }
ol { counter-reset: round; border-top: 1px solid var(--border) }
ol li { display: flex; align-items: center; gap: 0.6rem; min-height: 1.7rem; margin: 0; padding: 0.15rem 0; border-bottom: 1px solid var(--border) }
ol li::before { counter-increment: round; content: counter(round); color: var(--muted-foreground); font: italic 1rem var(--font-heading) }
.dive { flex: 1; line-height: 1.2 }
.dive small { display: block; color: var(--muted-foreground) }
.repeat .title { text-decoration: line-through }
.repeat small { color: var(--primary-text) }
.called { color: var(--primary-text) }
.points { font-weight: 600; font-variant-numeric: tabular-nums }
.total { display: flex; align-items: baseline; justify-content: space-between; margin: 0.3rem 0; font: 600 1.1rem var(--font-heading) }
.total output { font-size: 1.7rem }
.medals { display: flex; justify-content: space-between; color: var(--muted-foreground); font-size: 0.8rem }
.medals li { margin: 0 }
.medals .won { color: var(--foreground); font-weight: 700 }
