.choices { display: grid; grid-template-columns: repeat(3, minmax(0, 1fr)); gap: 0.5rem }
.choices button { width: 100%; height: auto; min-height: 2.75rem; padding-inline: 0.25rem; font-size: clamp(0.75rem, 3.5vw, 1rem); white-space: normal }
.alert { overflow-wrap: anywhere }
