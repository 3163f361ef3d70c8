.welcome { --width: 64rem; display: grid; align-content: center; align-items: center; gap: 2rem 4rem }
.pitch { display: grid; gap: 1rem }
h1 { font-size: clamp(2.25rem, 6vw, 3.5rem) }
em { color: var(--love) }

svg { width: 100%; max-width: 26rem }
text { fill: #46302e; font: italic 22px var(--font-heading); text-anchor: middle }
text.shared { font-size: 38px; font-style: normal }

.steps { display: grid; gap: 1.25rem 2.5rem; margin: 0; padding: 0; list-style: none; color: var(--muted-foreground) }
.steps li { padding-top: 0.75rem; border-top: 1px solid var(--border); counter-increment: step }
.steps b { display: block; color: var(--foreground); font: 500 1.3rem/1.6 var(--font-heading) }
.steps b::before { content: counter(step) ". "; color: var(--holder) }

@media (min-width: 52rem) {
  .welcome { grid-template-columns: 1fr 26rem }
  .steps { grid-column: 1 / -1; grid-template-columns: repeat(3, 1fr) }
}
