main { padding-bottom: 7rem; animation: rise 0.4s }
svg { width: min(19rem, 75%) }
.string { fill: none; stroke: #b09a86; stroke-width: 1.5 }
.toy { stroke-width: 5; stroke-linejoin: round }
.swinging { animation: swing ease-in-out infinite alternate }

@keyframes swing { from { rotate: -4deg } to { rotate: 4deg } }
