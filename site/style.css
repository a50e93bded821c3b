@import "stet/look";
@import "./scene.css";

@palette { color: #d92c3a; gray: warm }

.app { display: grid; grid-template-columns: minmax(0, 1fr) 22rem; height: 100dvh }
.stage { position: relative; min-height: 0; overflow: hidden; color: var(--ink) }
.stage > svg { position: absolute; inset: 0; width: 100%; height: 100% }
.stage.steering > svg { touch-action: none; cursor: crosshair; user-select: none }
.prompt { position: absolute; inset: auto 0 4%; display: grid; justify-items: center; pointer-events: none }
.prompt button { pointer-events: auto }
