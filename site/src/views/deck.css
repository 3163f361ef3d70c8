.deck { display: grid; gap: 1.25rem }
.pile { display: grid; grid-template: minmax(clamp(15rem, 41dvh, 23rem), auto) / minmax(0, 1fr) }
.pile > :global(*) { position: relative; grid-area: 1 / 1 }
.beneath { background: color-mix(in srgb, var(--wash) 35%, var(--paper)); rotate: -2deg; translate: 0 0.35rem }
.finished { display: flex; flex-direction: column; gap: 1rem }

.leaving { animation: leave 0.45s ease-in forwards; pointer-events: none }

/* A swiped card is already part of the way out. */
.swiped { animation-delay: -0.24s }

.leaving-love { --away: translateX(70%) rotate(14deg) }
.leaving-maybe { --away: translateY(-45%) }
.leaving-no { --away: translateX(-70%) rotate(-14deg) }
.leaving-veto { --away: translateY(25%) scale(0.4) rotate(-25deg) }

@keyframes leave { 55% { opacity: 1 } to { opacity: 0; transform: var(--away) } }

.votes { display: flex; justify-content: center; gap: clamp(0.6rem, 4vw, 2rem) }
.votes button { display: grid; justify-items: center; gap: 0.4rem; width: auto; background: none; color: var(--tone); font-weight: 600; touch-action: manipulation }
.votes button:disabled { opacity: 0.35 }
.disc {
  display: grid;
  place-items: center;
  width: min(4.25rem, 18vw);
  aspect-ratio: 1;
  border: 1.5px solid color-mix(in srgb, var(--tone) 35%, transparent);
  border-radius: 50%;
  background: color-mix(in srgb, var(--tone) 8%, var(--paper));
  transition: 0.15s;
}
.disc :global(svg) { width: 1.75rem; height: 1.75rem }
.vote-love :global(svg) { fill: currentColor }
.votes button:enabled:active .disc { scale: 0.92 }

@media (hover: hover) {
  .votes button:enabled:hover .disc { background: var(--tone); color: var(--paper) }
}

footer { display: flex; align-items: center; justify-content: space-between }
.progress { display: grid; justify-items: center; gap: 0.3rem }
.beads { display: flex; gap: min(0.3rem, 0.8vw) }
.beads i { width: min(0.55rem, 1.8vw); aspect-ratio: 1; border-radius: 50%; background: var(--holder); opacity: 0.2; transition: 0.3s }
.beads .done { opacity: 1 }
