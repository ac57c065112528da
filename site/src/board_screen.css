/* Small lots share a row, and every card is the same width, so that they line up in columns. */
.lot-groups { container-type: inline-size; display: flex; flex-wrap: wrap; gap: 1.5rem 0.75rem }
.lot-group { --columns: 1; display: flex; flex-direction: column; gap: 0.5rem; max-width: 100%; padding-top: 0.5rem; border-top: 2px dashed color-mix(in srgb, var(--foreground) 25%, transparent) }
.lot-group > p { margin: 0 }
.kits { flex: 1; display: flex; flex-wrap: wrap; gap: 0.75rem }
.kits > :global(*) { width: calc((100cqw + 0.75rem) / var(--columns) - 0.76rem) }

@container (min-width: 32rem) { .lot-group { --columns: 2 } }
@container (min-width: 48rem) { .lot-group { --columns: 3 } }
@container (min-width: 64rem) { .lot-group { --columns: 4 } }
