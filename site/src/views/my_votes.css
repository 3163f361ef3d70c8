section :global(tr) { --row-background: var(--paper) }
section :global(th) { background: var(--paper) }
.voted-name { font: 1.25rem var(--font-heading) }
.vetoed { color: var(--muted-foreground); text-decoration: line-through }
select { border-color: transparent; background-color: color-mix(in srgb, var(--tone) 11%, var(--paper)); color: var(--tone); font-weight: 600 }
