.buttons { position: absolute; right: clamp(1rem, 2.2vw, 2.5rem); bottom: 3%; display: flex; gap: 0.6rem }
/* The coach's button is on the far left, which keeps the three of them clear of her entry. */
.buttons.choices { left: clamp(1rem, 2.2vw, 2.5rem); pointer-events: none }
.choices :global(button) { pointer-events: auto }
.choices :global(button:first-child) { margin-right: auto }
.buttons.middle { right: 50%; translate: 50% }
.buttons :global(button) { min-height: 2.75rem; padding-inline: 1.4rem; border-radius: 2rem; box-shadow: 0 3px 12px #04162b55; font-size: 1rem; font-weight: 600 }
.buttons :global(button:not(.primary)) { background: #fffaf0; color: #14314a }
.buttons :global(button:focus-visible) { outline-color: white }

.banner {
  position: absolute;
  top: 2.5%;
  left: 50%;
  translate: -50%;
  width: max-content;
  max-width: 96%;
  margin: 0;
  padding: 0.35rem 1.2rem 0.45rem;
  border-radius: 10px;
  background: #0b2542c8;
  color: white;
  text-align: center;
  pointer-events: none;
}

.banner small { display: block; color: #ffe680; font-size: 0.72rem; font-weight: 700; letter-spacing: 0.09em; text-transform: uppercase }
.banner strong { font: 600 clamp(1rem, 2vw, 1.4rem) var(--font-heading) }
.banner:has(.called) { padding-inline: 0.7rem; line-height: 1.2; text-wrap: balance }
.banner .called { display: block; margin-top: 0.15rem; color: #ffe680 }
.banner.repeat { background: #9c1622e0 }

.finale {
  flex-direction: column;
  padding: 1rem 1.4rem;
  border-radius: 14px;
  background: var(--paper);
  box-shadow: 0 6px 24px #04162b66;
  color: var(--foreground);
  text-align: center;
  animation: arrive 0.5s;
}

.finale p { display: grid; margin: 0 }
.finale strong { font: 600 1.6rem var(--font-heading) }
.finale :global(button:focus-visible) { outline-color: var(--ring) }

@keyframes arrive { from { opacity: 0; scale: 0.8 } }

@media (max-width: 60rem), (max-height: 32rem) {
  .buttons { right: 0.6rem; bottom: 2%; gap: 0.4rem }
  .buttons :global(button) { min-height: 2.5rem; padding-inline: 1rem; font-size: 0.9rem }
  .buttons.choices { left: 0.6rem }
  .buttons.finale { inset: auto 0 0; flex-direction: row; align-items: center; justify-content: space-between; padding: 0.4rem 1rem; border-radius: 0; background: var(--card); box-shadow: none; text-align: start }
  .finale strong { font-size: 1.1rem; line-height: 1.1 }
}

@media (max-width: 28rem) {
  .buttons.choices { gap: 1vw }
  .choices :global(button) { gap: 1vw; padding-inline: 2.2vw; font-size: 3.5vw }
}

/* On a phone held sideways the result takes the right of the picture, so this goes on the left. */
@media (max-height: 32rem) and (min-aspect-ratio: 3 / 2) {
  .buttons.next { inset: auto auto 3% 0.75rem }
}

/* So does the medal, there and wherever the panel or the strip leaves only a small picture. */
@media (max-height: 32rem) and (min-aspect-ratio: 3 / 2), (60rem < width < 80rem), (width > 60rem) and (height <= 42rem) {
  .buttons.finale { inset: auto auto 3% 0.75rem; flex-direction: column; align-items: stretch; padding: 0.6rem 0.9rem; border-radius: 14px; text-align: center }
  .finale strong { font-size: 1.1rem }
}

/* The bar under the picture can leave it very low. The banner then moves clear of her time and her
   height, and "Next dive" clear of the result. */
@container (height < 24rem) and (aspect-ratio > 3 / 2) {
  :global(.practicing) .banner { left: 0.75rem; translate: none; max-width: calc(50cqw - 38cqh - 0.75rem); padding-inline: 0.7rem; line-height: 1.25 }
  :global(.practicing) .buttons.next { inset: auto auto 3% 0.75rem }
}

/* The call makes the banner taller, so in a low picture it moves aside from the dial's words too. */
@container (height < 30rem) and (aspect-ratio > 4 / 3) {
  .banner:has(.called) { left: 0.75rem; translate: none; max-width: calc(50cqw - 31cqh - 0.75rem) }
}
