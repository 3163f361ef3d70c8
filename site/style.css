@import "stet/look";

@palette { color: #7b4183; gray: warm }

:root {
  --radius: 14px;
  --font-size: 16px;
  --font-heading: "Iowan Old Style", "Palatino Linotype", Palatino, Georgia, "Liberation Serif", serif;
  --background: light-dark(#fcf7ef, #1c1820);
  --paper: light-dark(#fffefb, #2a2430);
  --first: light-dark(#b04427, #f4a389);
  --second: light-dark(#146b68, #7fd0c9);
  --both: light-dark(#7b4183, #dcaee3);
  --love: light-dark(#c22f5a, #ff94b1);
  --maybe: light-dark(#8f5f00, #f2c566);
  --gold: #f4c75d;
  --lift: 0 1px 2px #3a1f1014, 0 14px 36px -14px #3a1f1047;
}

h1, h2, h3, p { margin: 0 }
h1, p, button.large { overflow-wrap: anywhere }
h1, h2 { font-family: var(--font-heading); font-weight: 500; text-wrap: balance }
h1 { font-size: clamp(2rem, 7vw, 3rem); line-height: 1.08; letter-spacing: -0.015em }
h2 { font-size: 1.5rem }
[tabindex="-1"]:focus { outline: none }

/* The page takes the color of whoever should be holding it. */
.for-first { --holder: var(--first); --wash: #f08a66 }
.for-second { --holder: var(--second); --wash: #45b3ab }
.for-both { --holder: var(--both); --wash: #f0b955 }

.vote-love { --tone: var(--love) }
.vote-maybe { --tone: var(--maybe) }
.vote-no { --tone: light-dark(#566478, #aab7ca) }
.vote-veto { --tone: var(--foreground) }

.app {
  --primary: var(--holder);
  --primary-text: var(--holder);
  --primary-foreground: var(--paper);
  --ring: var(--holder);
  display: grid;
  grid-template: auto auto 1fr / minmax(0, 1fr);
  min-height: 100dvh;
  overflow-x: clip;
  background: radial-gradient(70rem 34rem at 50% -4rem, color-mix(in srgb, var(--wash) 26%, transparent), transparent);
}

.masthead { display: flex; align-items: center; gap: 0.6rem; min-height: 3.5rem; padding: 0 1rem }
.masthead strong { margin-inline-end: auto; font: 500 1.2rem var(--font-heading) }
.unsaved { width: min(100% - 2rem, 36rem); margin: 0 auto 0.5rem }

.screen {
  grid-row: 3;
  display: flex;
  flex-direction: column;
  gap: 1.25rem;
  width: min(100%, var(--width, 38rem));
  margin-inline: auto;
  padding: 0.5rem 1rem 2.5rem;
}

.centered { align-items: center; justify-content: center; text-align: center }
.eyebrow { color: var(--holder); font-size: 0.8rem; font-weight: 700; letter-spacing: 0.12em; text-transform: uppercase }
.lede { max-width: 32rem; color: var(--muted-foreground); font-size: 1.075rem; text-wrap: pretty }
.paper { padding: clamp(1rem, 4vw, 1.75rem); border-radius: 1.5rem; background: var(--paper); box-shadow: var(--lift) }
.actions { display: flex; flex-wrap: wrap; align-items: center; justify-content: center; gap: 0.75rem }
button.large { height: auto; min-height: 3.25rem; padding-inline: 1.75rem; border-radius: 2rem; font-size: 1.075rem; white-space: normal }

@keyframes rise { from { opacity: 0; translate: 0 0.75rem } }

@media (prefers-reduced-motion: reduce) {
  *, ::before, ::after { animation-duration: 0s !important; animation-delay: 0s !important; transition: none !important }
}
