.card { max-width: 36rem }
header { display: flex; flex-wrap: wrap; align-items: baseline; justify-content: space-between; gap: 0.25rem 1rem; margin-bottom: 0.5rem }
h3 { margin: 0 }
h3 .badge { font-family: var(--font-sans); vertical-align: middle }
.contents { display: flex; flex-wrap: wrap; align-items: center; gap: 0 0.4em; margin: 0 0 0.25rem }
.list { margin: 0 }
.list > li { flex-wrap: wrap; justify-content: space-between; gap: 0 1rem }
.sewer { min-width: 0; overflow-wrap: anywhere }

/* A long list opens sooner if its later cards are laid out as they're scrolled to. Unlike with
   `row_height`, a phone's Find still reaches them. */
.card:nth-of-type(n + 50) { content-visibility: auto; contain-intrinsic-height: auto 13rem }
