h1 { scroll-margin-top: 6rem }
.finish { flex: 1 1 18rem; display: flex; flex-direction: row; flex-wrap: wrap; align-items: start; gap: 0.75rem; margin: 0 }
.finish > :global(div) { flex: 0 1 11rem }
.finish :global(input) { width: 100%; min-height: 3rem; font-size: 1.25rem }
.finish > button { margin-top: 1.6rem }
