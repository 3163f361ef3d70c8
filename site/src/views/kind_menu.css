/* Thirty of these mustn't look like a form, so they lose a field's box and arrow. */
.kind-menu > :global(button) { display: flex; align-items: center; gap: 0.4rem; height: auto; min-height: 2.5rem; padding: 0.2rem 1rem; border: 0; border-radius: 2rem; background: none; box-shadow: none; color: inherit; font: inherit; white-space: normal; cursor: pointer }
.kind-menu > :global(button)::after { content: none }
.kind-menu > :global(button):is(:focus-visible, [aria-expanded="true"]) { outline: 2px solid var(--ring); outline-offset: -1px }
.kind-menu :global(.floating-panel) { font: 1rem var(--font-sans) }
.kind-menu :global([role="option"]) { min-height: 2.75rem }

@media (hover: hover) {
  .kind-menu > :global(button):hover { background: color-mix(in srgb, var(--wash) 16%, transparent) }
}
