.name-card { position: relative; display: flex; flex-direction: column; gap: 1rem; padding: 1.75rem }

/* A line of stitches, as on a name label. */
.name-card::before {
  content: "";
  position: absolute;
  inset: 0.7rem;
  border: 1.5px dashed color-mix(in srgb, var(--wash) 55%, transparent);
  border-radius: 1rem;
  pointer-events: none;
}

h2 { width: 100% }
.full-name { display: block; width: 100%; container-type: inline-size; font-family: var(--font-heading); font-weight: 500; line-height: 1.12; text-align: center; overflow-wrap: anywhere; white-space: normal }
.given { --largest: min(5.25rem, 23cqi); display: block; font-size: clamp(1.1rem, 168cqi / var(--letters), var(--largest)); letter-spacing: -0.02em }
.surname { display: block; color: var(--muted-foreground); font-size: clamp(1rem, 11cqi, 2.25rem) }

.spellings { display: flex; flex-wrap: wrap; justify-content: center; gap: 0.4rem }
.spellings button { border-radius: 1rem }
.spellings [aria-pressed="true"] { border-color: var(--holder); background: color-mix(in srgb, var(--wash) 14%, var(--paper)); color: var(--holder) }

.remark { color: var(--holder); font: italic 1.05rem var(--font-heading) }

.stamp {
  position: absolute;
  top: 1.4rem;
  padding: 0.1rem 0.8rem;
  border: 3px solid;
  border-radius: 0.6rem;
  color: var(--tone);
  font-size: 1.35rem;
  font-weight: 800;
  letter-spacing: 0.1em;
  text-transform: uppercase;
  rotate: -6deg;
}
