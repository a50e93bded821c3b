.stage { grid-area: stage; position: relative; container-type: size; min-height: 0; overflow: hidden; color: var(--ink); scroll-margin-bottom: var(--review-height) }
.picture { position: absolute; inset: 0; width: 100%; height: 100%; user-select: none }
:is(.aiming, .steering) .picture { cursor: crosshair }
.steering .picture { touch-action: none }

/* On the ledge, only the dial keeps a finger from scrolling. A touch goes through all that's drawn
   to the dial's face or the picture, which both stay for the whole dive. */
:is(.aiming, .steering) .picture :global(*) { pointer-events: none }
:is(.aiming, .steering) .picture :global(.dial .face) { pointer-events: all; touch-action: none }
