.ticket { display: flex; flex-wrap: wrap; border: 1px solid var(--border); border-radius: calc(var(--radius) * 1.5); background: var(--card); overflow: hidden; break-inside: avoid }
.face { margin: 0; flex: 1 1 20rem; display: flex; align-items: center; gap: 1.25rem; min-width: 0; padding: 1.25rem; --bra-width: 5.5rem }
.face > div { min-width: 0 }
.bundle-number { margin: 0; font-size: 0.8rem; font-weight: 600; letter-spacing: 0.08em; text-transform: uppercase; color: var(--muted-foreground) }
h3 { margin: 0 0 0.15rem; font-size: 1.6rem; line-height: 1.2 }

/* The stub's stitched edge is on whichever side meets the face, and the other is clipped. */
.stub { flex: 1.2 1 22rem; display: flex; flex-wrap: wrap; align-items: center; justify-content: space-between; gap: 0.75rem 1.25rem; margin: -2px 0 0 -2px; padding: 1.25rem; border: 2px dashed var(--border); border-width: 2px 0 0 2px }
.stub:empty { display: none }

.recommended { border-color: var(--primary) }
.recommended .stub { background: color-mix(in srgb, var(--primary) 8%, var(--card)); border-color: color-mix(in srgb, var(--primary) 45%, var(--card)) }
