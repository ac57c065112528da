.bra { flex: none; width: var(--bra-width, 4.5rem); height: auto; overflow: visible }
path { fill: var(--card); stroke: var(--muted-foreground); stroke-width: 1.2; stroke-dasharray: 3 3; stroke-linejoin: round }
path.filled { fill: currentColor; stroke: color-mix(in srgb, currentColor 45%, var(--foreground)); stroke-dasharray: none }
