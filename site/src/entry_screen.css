form { max-width: 40rem }
.fields { display: grid; grid-template-columns: repeat(3, minmax(0, 1fr)); gap: 0.75rem }
.fields :global(:is(input, select)) { width: 100% }
.double { grid-column: span 2 }
output { align-self: end; padding-bottom: 0.5rem }
.tickets { display: grid; grid-template-columns: repeat(auto-fill, minmax(min(100%, 20rem), 1fr)); gap: 0.75rem }
