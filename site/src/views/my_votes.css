section :global(tr) { --row-background: var(--paper) }
section :global(th) { background: var(--paper) }
.voted-name { min-width: 0; overflow-x: clip; font: 1.25rem/1.15 var(--font-heading); text-overflow: ellipsis }
.vetoed { color: var(--muted-foreground); text-decoration: line-through }
select { border-color: transparent; background-color: color-mix(in srgb, var(--tone) 11%, var(--paper)); color: var(--tone); font-weight: 600 }

/* A cell cuts off what doesn't fit, so a mark with no room goes under its name, in the same height. */
.name-cell { display: flex; flex-wrap: wrap; align-items: center; gap: 0 0.4rem; margin-block: -0.25rem }
.shared { padding: 0 0.4rem; background: color-mix(in srgb, var(--both) 13%, var(--paper)); color: var(--both); font-size: 0.75rem; font-weight: 600; line-height: 1.2 }
.shared-count { color: var(--both) }
