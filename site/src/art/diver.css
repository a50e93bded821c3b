/* A thin line behind each piece keeps her legible in a tuck, and against a sunset. */
path { stroke: #57202a; stroke-width: 2.4; stroke-linejoin: round; paint-order: stroke }
