main { --width: 50rem; gap: 1rem }
.contest { margin-bottom: -0.5rem; color: var(--holder); font: italic 1.35rem var(--font-heading) }
[role="status"]:empty { position: absolute }

/* The heading takes the focus, and the knockout's name above it has to come into view too. */
h1 { scroll-margin-top: 14rem }

.bout { position: relative; display: grid; grid-template-columns: repeat(2, minmax(0, 1fr)); gap: 1.25rem; width: 100%; margin-top: 0.5rem }
.bout button {
  display: flex;
  flex-direction: column;
  align-items: center;
  justify-content: start;
  gap: 0.4rem;
  padding: min(2.25rem, 10vw) 0.75rem 1.25rem;
  min-height: min(15rem, 44vw);
  text-align: center;
  white-space: normal;
  transition: 0.15s;
  animation: rise 0.4s;
}

/* A long name has smaller type. This strut of the largest keeps it on the other's baseline. */
.bout :global(.given)::before { content: ""; font-size: var(--largest) }

@media (hover: hover) {
  .bout button:hover { box-shadow: 0 0 0 2px var(--gold), var(--lift); translate: 0 -3px }
}

.or { position: absolute; top: 50%; left: 50%; width: 2.25rem; border-radius: 50%; background: var(--gold); color: #46302e; font: italic 1.15rem/2.25rem var(--font-heading); translate: -50% -50%; pointer-events: none }

.announcement { display: grid; justify-items: center; gap: 0.5rem; width: min(100%, 32rem); padding: 1.75rem; outline: 3px double var(--gold); outline-offset: -0.75rem; animation: rise 0.6s }
.announcement > :global(svg) { width: 2rem; height: 2rem; color: var(--maybe); fill: var(--gold) }
.announcement h1 { width: 100% }
.try-it { display: grid; padding-top: 0.6rem; border-top: 1px solid var(--border); font: italic 1.1rem/1.5 var(--font-heading) }

.confetti { position: fixed; z-index: 1; inset: 0; overflow: hidden; pointer-events: none }
.confetti i { position: absolute; top: -1.5rem; width: 0.55rem; height: 0.9rem; border-radius: 2px; background: var(--gold); animation: fall ease-in }
.confetti i:nth-child(3n) { background: #e58568 }
.confetti i:nth-child(3n + 1) { background: #6fbdb6 }

@keyframes fall { to { transform: translate(3rem, 108vh) rotate3d(1, 2, 1, 900deg) } }
