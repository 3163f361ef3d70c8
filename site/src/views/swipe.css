div { display: grid; grid-template-columns: minmax(0, 1fr) }
.swipe { cursor: grab; touch-action: pan-y pinch-zoom; user-select: none; -webkit-user-select: none }
.swipe > :not(.held) { transition: 0.2s }
.held { cursor: grabbing }
