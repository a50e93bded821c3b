.panel { grid-area: panel; display: flex; flex-direction: column; gap: 0.8rem; min-height: 0; padding: 0.3rem 1.25rem 1rem; overflow-y: auto }
header { display: flex; align-items: center; justify-content: space-between }
h2 { margin: 0; font: 600 1.2rem var(--font-heading) }
.how-to { margin: auto 0 0; padding: 0.7rem 0.85rem; border-radius: 10px; background: var(--wash); font-size: 0.82rem; line-height: 1.35; list-style: none }
.how-to li { margin: 0 }
.how-to li + li { margin-top: 0.3rem }
kbd { padding: 0 0.3em; border: 1px solid var(--border); border-radius: 4px; background: var(--card); color: inherit; font: 700 1em var(--font-sans) }
