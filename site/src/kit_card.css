.kit { position: relative; display: flex; flex-direction: column; gap: 0.35rem; padding: 1rem; --bra-width: 3.5rem }
.kit > * { margin: 0 }
.kit > header { display: flex; align-items: center; gap: 0.75rem; margin-bottom: 0.4rem }
.kit h3 { margin: 0; font-size: 1.35rem }
.kit > footer { display: flex; flex-wrap: wrap; align-items: center; justify-content: start; gap: 0.25rem 0.5rem; margin-top: 0.4rem; font-size: 0.85rem }
.kit > footer:empty { display: none }

.ready { margin-inline-start: auto; color: var(--muted-foreground); white-space: nowrap }
.ready b { font-size: 1.75rem; line-height: 1 }
.has-sets .ready { color: var(--ready) }

.part { display: grid; grid-template-columns: 3.2rem 1fr 2.4rem; align-items: center; gap: 0.5rem; font-size: 0.875rem }
.part .number { text-align: end }
.bar { display: flex; height: 0.65rem; border-radius: 1rem; overflow: hidden; box-shadow: inset 0 0 0 1px var(--border) }

.fill-finished { background: var(--primary) }
.fill-sewing { background: repeating-linear-gradient(120deg, var(--primary) 0 2px, color-mix(in srgb, var(--primary) 22%, var(--card)) 2px 5px) }
.fill-waiting { background: color-mix(in srgb, var(--foreground) 18%, var(--card)) }

.legend { display: flex; flex-wrap: wrap; gap: 0.25rem 1rem; margin: 0; padding: 0; list-style: none; font-size: 0.85rem; color: var(--muted-foreground) }
.legend li { display: flex; align-items: center; gap: 0.4rem; margin: 0 }
.legend span { width: 1.25rem; height: 0.65rem; border-radius: 1rem }

/* The size's link covers its whole card. */
h3 a { color: inherit; text-decoration: none }
h3 a::after { content: ""; position: absolute; inset: 0 }
.kit:hover { border-color: var(--primary) }
