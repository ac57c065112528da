form { max-width: 32rem }
.sizes { display: grid; grid-template-columns: minmax(0, 1fr) minmax(0, 1fr) auto; align-items: start; gap: 0.5rem 0.75rem }
.sizes > b { font-size: 0.875rem; font-weight: 500 }
.sizes input { width: 100% }
