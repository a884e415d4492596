.results { max-width: none }
.sender { display: grid; grid-template-columns: repeat(auto-fit, minmax(15rem, 1fr)); align-items: center; gap: 0.5rem 2rem }
.sender + .sender { padding-top: 1rem; border-top: 1px solid var(--border) }
output { text-align: end }
