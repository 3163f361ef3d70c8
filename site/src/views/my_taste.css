ul { margin: 0.25rem 0 0; padding: 0; list-style: none }
li { display: grid; grid-template-columns: 5.25rem 1fr 6rem; align-items: center; gap: 0.5rem }
li b { font: 1.1rem/1.5 var(--font-heading); white-space: nowrap }
li small { text-align: end }
.vote-maybe { --tone: var(--gold) }
.bar { display: flex; height: 0.65rem; overflow: hidden; border-radius: 1rem; background: color-mix(in srgb, var(--foreground) 8%, transparent) }
.bar i { background: var(--tone) }
.legend { color: var(--muted-foreground); font-size: 0.875rem }
.legend span::before { content: ""; display: inline-block; width: 0.65rem; height: 0.65rem; margin-inline-end: 0.35rem; border-radius: 50%; background: var(--tone) }
