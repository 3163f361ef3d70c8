.bracket { --arm: min(1rem, 1.2vw); --line: 1.5px solid light-dark(#d6c6b4, #554b5c); margin: 0.5rem 0 0; font: min(1rem, 3.3vw)/1.6 var(--font-heading) }
.branch { position: relative; display: flex; align-items: center; justify-content: end }
.feeders { position: relative; padding-right: calc(2 * var(--arm)) }

/* Each of a bout's two names draws half of the fork, and the bout draws its stem. */
.feeders > .branch::after { content: ""; position: absolute; left: 100%; width: var(--arm); height: 50%; border-right: var(--line) }
.feeders > .branch:first-child::after { top: 50%; border-top: var(--line); border-top-right-radius: 6px }
.feeders > .branch:last-child::after { top: 0; border-bottom: var(--line); border-bottom-right-radius: 6px }
.feeders::after { content: ""; position: absolute; top: 50%; right: 0; width: var(--arm); border-top: var(--line) }

.place { width: min(7.5rem, 20.5vw); margin-block: 2px; padding-inline: 0.2rem; overflow: hidden; border: var(--line); border-radius: 1rem; background: var(--paper); text-overflow: ellipsis; white-space: nowrap }
.open, .lost { background: none; color: var(--muted-foreground) }
.open { border-style: dashed }
.lost { text-decoration: line-through }
.champion { border-color: var(--gold); background: var(--gold); color: #46302e }
.playing > .branch > .place { border-color: var(--holder); background: var(--holder); color: var(--paper) }
