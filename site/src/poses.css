.path { fill: none; stroke: var(--ink); stroke-width: 2; stroke-dasharray: 1 8; stroke-linecap: round; opacity: 0.5 }
.pose { transition: opacity 0.15s }
.pose.faded { opacity: 0.22 }
.afterimages { opacity: 0.16 }
