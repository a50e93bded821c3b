.strip { grid-area: strip; padding: 0.25rem 0.75rem 0.4rem; background: var(--paper) }
header { display: flex; align-items: center; justify-content: space-between; gap: 0.5rem }
header p { margin: 0; color: var(--muted-foreground); font: italic 0.95rem var(--font-heading) }
ol { display: grid; grid-template-columns: repeat(13, minmax(0, 1fr)); gap: 3px; margin: 0.2rem 0 0; padding: 0; list-style: none }
li { --label: 1.25rem; position: relative; margin: 0; padding-bottom: var(--label) }

/* Each plate is ruled like the wall in an old study of motion. */
li::before {
  --rule: #ffffff12 1px, transparent 0;
  content: "";
  display: block;
  height: 100%;
  aspect-ratio: 12 / 13;
  width: 100%;
  border-radius: 3px;
  background: linear-gradient(var(--rule)) 0 0 / 100% 16.7%, linear-gradient(90deg, var(--rule)) 0 0 / 16.7% 100%, #14314a;
}

li:hover::before { background-color: #20507a }
li > svg { position: absolute; top: 0; width: 100%; height: calc(100% - var(--label)); border-radius: 3px }
li > small { position: absolute; inset: auto 0 0; color: var(--muted-foreground); font-size: 0.72rem; text-align: center; white-space: nowrap }
li > button { position: absolute; inset: 0; width: 100%; height: 100%; border-radius: 3px; cursor: pointer }
li:has([aria-current=true])::before { box-shadow: inset 0 0 0 2px #ffd23f }
li > * { animation: develop 0.4s calc(var(--order) * 70ms) backwards }
.water { fill: #14859a }

@keyframes develop { from { opacity: 0 } }

@media (max-width: 60rem), (max-height: 32rem) {
  .blank { display: none }
  .strip { padding-top: 0.6rem }
  header p { font-size: 0.82rem }
  ol { grid-template-columns: repeat(7, minmax(0, 1fr)) }
  .last { grid-column: span 2 }
  .last::before { aspect-ratio: auto }
}
