.hints { display: grid; gap: 0.35rem; font-size: 0.85rem; text-align: center }
.key { margin-inline: 0.5rem }
