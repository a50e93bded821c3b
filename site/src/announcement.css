/* It floats in the sky, to the right of her path. */
.announcement {
  grid-area: stage;
  z-index: 1;
  place-self: start end;
  width: 46%;
  padding: clamp(0.75rem, 4vh, 2.5rem) clamp(1rem, 2.2vw, 2.5rem) 0 0;
  color: var(--ink);
  text-align: end;
  pointer-events: none;
}

.announcement > * { margin: 0; animation: rise 0.5s 0.35s backwards }
.number-line { font-size: 0.78rem; font-weight: 700; letter-spacing: 0.09em; text-transform: uppercase }
h2 { padding: 0.15em 0; color: inherit; font-family: var(--font-heading); font-size: clamp(1.5rem, min(2.6vw, 5.4vh), 3rem); font-weight: 600; line-height: 1.05; text-wrap: balance }
h2 span { display: inline-block }
.nickname { font: italic 1.1rem var(--font-heading) }

.marks { display: flex; justify-content: end; gap: 0.35rem; padding: 0.9rem 0 0.7rem; list-style: none }
.marks li {
  display: grid;
  place-items: center;
  width: 2.6rem;
  height: 2.9rem;
  margin: 0;
  border-radius: 4px;
  background: #fffaf0;
  box-shadow: 0 2px 6px #0a254040;
  color: #14314a;
  font: 700 1.3rem var(--font-heading);
  animation: flip 0.35s calc(0.7s + var(--order) * 0.12s) backwards;
}

.marks li:has(del) { background: #fffaf0a0; box-shadow: none; font-weight: 400 }
.announcement > .verdict { max-width: 19rem; margin-left: auto; font-size: 0.95rem; line-height: 1.4; text-wrap: balance }
.verdict strong { display: block; font-size: 1.1rem }
.announcement > .earned { display: inline-block; margin-top: 0.6rem; padding: 0.15rem 0.9rem; border-radius: 1rem; background: #14314a; color: #ffe680; font: 600 1.2rem var(--font-heading); animation-delay: 1.3s }
.announcement > .earned.repeat { background: #9c1622; color: white }

@keyframes rise { from { opacity: 0; translate: 0 0.6rem } }
@keyframes flip { from { opacity: 0; rotate: x 90deg } }

@media (max-width: 60rem), (max-height: 32rem) {
  .announcement { grid-area: result; width: auto; place-self: auto; padding: 0 1rem; color: inherit; text-align: center }
  .number-line { padding-top: 0.8rem }
  .marks { justify-content: center }
  .announcement > .verdict { margin-right: auto }
}
