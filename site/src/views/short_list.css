.short-list { display: grid; gap: 0.5rem; margin-top: 1rem }
.short-list h3 { margin-top: 0.75rem; font-family: var(--font-sans) }
.short-list ul { display: flex; flex-wrap: wrap; justify-content: center; gap: 0.5rem; width: 100%; margin: 0; padding: 0; list-style: none }
.short-list li { border: 1px solid var(--border); border-radius: 2rem; background: var(--paper); font: 1.2rem var(--font-heading); overflow-wrap: anywhere }
.fixed { display: flex; align-items: center; gap: 0.4rem; padding: 0.4rem 1rem }
