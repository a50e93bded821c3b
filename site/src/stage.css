.stage { grid-area: stage; position: relative; min-height: 0; overflow: hidden; color: var(--ink) }
.picture { position: absolute; inset: 0; width: 100%; height: 100%; user-select: none }
.steering .picture { touch-action: none; cursor: crosshair }

.path { fill: none; stroke: var(--ink); stroke-width: 2; stroke-dasharray: 1 8; stroke-linecap: round; opacity: 0.5 }
.pose { transition: opacity 0.15s }
.pose.faded { opacity: 0.18 }
