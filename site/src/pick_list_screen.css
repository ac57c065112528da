.slip { display: grid; gap: 1rem; max-width: 36rem; --bra-width: 6rem }
.slip > * { margin: 0 }
.slip .row { --gap: 1.25rem }
h2 { margin: 0; font-size: 1.6rem }
li { font-size: 1.1rem }
.destination { margin: 0.25rem 0 0 }
