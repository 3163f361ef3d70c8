main { --width: 52rem }
.fresh { display: flex; flex-wrap: wrap; justify-content: center; gap: 1rem; width: 100%; margin: 0.5rem 0; padding: 0; list-style: none }

/* New matches start face down, and turn over one after another. */
.fresh li {
  display: grid;
  grid-template-columns: minmax(0, 1fr);
  width: min(14.5rem, 50% - 0.5rem);
  min-height: 11rem;
  transform-style: preserve-3d;
  animation: turn-over 0.7s calc(0.5s + var(--order) * 0.45s) backwards;
}
.face-up li { animation: none }
.front, .back { display: flex; flex-direction: column; align-items: center; justify-content: center; gap: 0.4rem; grid-area: 1 / 1; backface-visibility: hidden }
.front { position: relative; justify-content: start; padding: 2rem 0.75rem 1rem; transform: rotateY(0) }
.back { border-radius: 1.5rem; background: linear-gradient(120deg, #f0a085, #f9d98a, #7cc5be); box-shadow: var(--lift); color: white; transform: rotateY(180deg) }
.back :global(svg) { width: 3rem; height: 3rem; fill: currentColor }

/* Names in a row share a baseline: a crown takes no room, and a long name has a strut, as in a bout. */
.front :global(.crown) { position: absolute; top: 0.75rem }
.front :global(.given)::before { content: ""; font-size: var(--largest) }

@keyframes turn-over {
  from { transform: perspective(50rem) rotateY(180deg) }
  to { transform: perspective(50rem) rotateY(0) }
}

.kind { margin: auto -0.75rem -0.6rem; color: var(--holder); font: italic 1.05rem var(--font-heading) }
.kind :global(svg) { width: 0.8rem; margin-inline: -0.2rem }
.common-ground { max-width: 42rem; color: var(--foreground); font: italic 1.25rem var(--font-heading) }

/* The heading takes the focus, and the winners above it have to come into view too. */
h1 { scroll-margin-top: 26rem }
.winners { display: grid; justify-items: center; gap: 0.35rem; width: min(100%, 30rem); padding: 1.5rem; outline: 3px double var(--gold); outline-offset: -0.65rem; animation: rise 0.6s }
.winners .crown { display: flex }
.winners .crown :global(svg) { width: 1.75rem; height: 1.75rem; color: var(--maybe); fill: var(--gold) }
.winners p { color: var(--holder); font: italic 1.1rem/1.25 var(--font-heading) }
.winners b { color: var(--foreground); font: normal 500 1.6rem/1.25 var(--font-heading) }

.contests { display: flex; flex-wrap: wrap; justify-content: center; gap: 0.75rem }
.contests > div { display: grid; align-content: start; gap: 0.25rem; width: min(18.5rem, 100vw - 2rem) }
.hint { padding: 0.15rem 0.75rem; border: 1.5px dashed var(--border); border-radius: 2rem; text-wrap: balance }
