@import "stet/look";

/* The page is a quiet plum and warm gray, so that the colors of the dye lots stand out. */
@palette { color: #8a2c5c; gray: warm }

.sign-in { width: 100%; max-width: 24rem; margin-inline: auto }
.signed-out { visibility: hidden }
.sign-in-again { width: 26rem; border: 0; background: none; box-shadow: none }
.sign-in-again[open] { display: grid; gap: 1rem }
.sign-in-again > .row { order: -1 }
.sign-in-again::backdrop { background: var(--background) }

.entrance { padding-top: 10vh }
.wordmark { display: flex; align-items: center; justify-content: center; gap: 0.5rem; font: 700 1.6rem var(--font-heading); color: var(--primary-text) }

/* A dialog that's drawn in a table's cell would otherwise be aligned like that cell. */
dialog { text-align: start; white-space: normal }

.account { flex-wrap: nowrap; color: inherit; text-decoration: none; --gap: 0.5rem }
.account > span:last-child { max-width: 10rem; overflow: hidden; text-overflow: ellipsis; white-space: nowrap }

/* On a tablet, a supervisor's seven links need the room that the names take. */
@media (max-width: 80rem) { .account > span:last-child { display: none } }
@media (48rem < width < 68rem) { .brand > span, .shell > header > nav svg { display: none } }

.tiles { display: grid; grid-template-columns: repeat(auto-fill, minmax(min(100%, 21rem), 1fr)); gap: 0.75rem }
.tiles > li { margin: 0; padding: 0.75rem 1rem; border: 1px solid var(--border); border-radius: var(--radius); background: var(--card) }
.tiles small { display: block }

.customer { white-space: normal; overflow-wrap: anywhere }
h1 .badge { font-family: var(--font-sans); vertical-align: middle }

.narrow-card { max-width: 28rem }

.lot-name { display: inline-flex; align-items: center; gap: 0.4em; max-width: 100% }
.lot-name b { white-space: nowrap }
.order-releases .lot-name { flex-wrap: wrap; row-gap: 0; overflow-wrap: anywhere }
.swatch { flex: none; width: 1em; height: 1em; border-radius: 50%; box-shadow: inset 0 0 0 1px color-mix(in srgb, var(--foreground) 35%, transparent) }

:root { --ready: light-dark(#166b45, #6fd6a3); --font-heading: "Iowan Old Style", "Palatino Linotype", Palatino, Georgia, serif }

main.flow > section { border-top: 0; padding-top: 0 }
button.large { min-height: 3rem; padding-inline: 1.5rem; font-size: 1.05rem }
.ready-count { color: var(--ready) }

.worth { display: grid }
.worth strong { font-size: 1.35rem; color: var(--primary-text) }

@media print { .screen-only, .shell > header { display: none } }
