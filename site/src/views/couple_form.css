.pair { display: grid; grid-template-columns: repeat(2, minmax(0, 1fr)); align-items: end; gap: 0.75rem }
label, .alert { overflow-wrap: anywhere }
input, select, button { width: 100% }
