/* It floats in the sky, to the right of her path. */
.announcement {
  grid-area: stage;
  z-index: 1;
  place-self: start end;
  width: 46%;
  padding: clamp(0.75rem, 4vh, 2.5rem) clamp(1rem, 2.2vw, 2.5rem) 0 0;
  color: var(--ink);
  text-align: end;
  pointer-events: none;
}

/* It's still drawn while the player looks back, so that its marks don't have to come up again. */
.announcement.set-aside { visibility: hidden; height: 0; overflow: hidden }

.announcement > * { margin: 0; animation: rise 0.5s 0.35s backwards }
.number-line { font-size: 0.78rem; font-weight: 700; letter-spacing: 0.09em; text-transform: uppercase }
h2 { padding: 0.15em 0; color: inherit; font-family: var(--font-heading); font-size: clamp(1.5rem, min(2.6vw, 5.4vh), 3rem); font-weight: 600; line-height: 1.05; text-wrap: balance }
h2 span { display: inline-block }
.nickname { font: italic 1.1rem var(--font-heading) }

.marks { display: flex; justify-content: end; gap: 0.35rem; padding: 0.9rem 0 0.7rem; list-style: none }
.marks li {
  display: grid;
  place-items: center;
  width: 2.6rem;
  height: 2.9rem;
  margin: 0;
  border-radius: 4px;
  background: #fffaf0;
  box-shadow: 0 2px 6px #0a254040;
  color: #14314a;
  font: 700 1.3rem var(--font-heading);
  animation: flip 0.35s calc(0.7s + var(--order) * 0.12s) backwards;
}

.marks li:has(del) { background: #fffaf0a0; box-shadow: none; font-weight: 400 }
.announcement > .verdict { max-width: 19rem; margin-left: auto; font-size: 0.95rem; line-height: 1.4; text-wrap: balance }
.verdict strong { display: block; font-size: 1.1rem }
.award { white-space: nowrap }
.announcement > .earned { display: inline-block; margin-top: 0.6rem; padding: 0.15rem 0.9rem; border-radius: 1rem; background: #14314a; color: #ffe680; font: 600 1.2rem var(--font-heading); animation-delay: 1.3s }
.announcement > .earned.repeat { background: #9c1622; color: white }

@keyframes rise { from { opacity: 0; translate: 0 0.6rem } }
@keyframes flip { from { opacity: 0; rotate: x 90deg } }

@media (max-width: 60rem), (max-height: 32rem) {
  .announcement { grid-area: result; width: auto; place-self: auto; padding: 0 1rem; color: inherit; text-align: center; scroll-margin-bottom: 0.6rem }
  .number-line { padding-top: 0.8rem }
  .marks { justify-content: center }
  .announcement > .verdict { margin-right: auto }
}

/* In a small window, the bar under the picture would bring her entry up into it. */
@media (width > 60rem) and (32rem < height <= 38rem) {
  :global(.practicing) .announcement { zoom: 0.8 }
}

/* On a phone held sideways there's no room below the picture, so it's back in the sky, and smaller.
   It's as tall as the picture, so that scrolling to it shows them both, and stops short of the splash. */
@media (max-height: 32rem) and (min-aspect-ratio: 3 / 2) {
  .announcement { grid-area: stage; place-self: stretch end; width: calc(50% - 24dvh); padding: 0.5rem 0.75rem 0 0; color: var(--ink); text-align: end; scroll-margin: 0 0 var(--review-height) }
  .number-line { padding-top: 0; font-size: 0.68rem }
  h2 { font-size: clamp(1.1rem, 2.9vw, 1.8rem) }
  .nickname { font-size: 0.9rem }
  .marks { justify-content: end; gap: 0.25rem; padding: 0.4rem 0 }
  .marks li { width: 2.1rem; height: 2.2rem; font-size: 1.05rem }
  .announcement > .verdict { margin-right: 0; font-size: 0.8rem; line-height: 1.25 }
  .verdict strong { font-size: 0.95rem }
  .announcement > .earned { margin-top: 0.4rem; font-size: 1rem }
}
