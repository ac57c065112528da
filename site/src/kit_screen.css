.title { --gap: 1.25rem; --bra-width: 6rem }
.shortage > p { flex: 1 1 18rem; margin: 0 }
.parts { display: grid; grid-template-columns: repeat(auto-fit, minmax(min(100%, 19rem), 1fr)); align-items: start; gap: 0.75rem }
.parts > section { margin: 0 }
.parts header { display: flex; align-items: baseline; justify-content: space-between }
.parts h2 { margin: 0 }
