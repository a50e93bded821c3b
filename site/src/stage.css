.stage { grid-area: stage; position: relative; container-type: size; min-height: 0; overflow: hidden; color: var(--ink); scroll-margin-bottom: var(--review-height) }
.picture { position: absolute; inset: 0; width: 100%; height: 100%; user-select: none }
.steering .picture { touch-action: none; cursor: crosshair }
