.ready-sets { --bra-width: 3.25rem }
.ready-sets li { align-items: center }
