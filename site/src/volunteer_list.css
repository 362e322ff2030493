h2 { margin-top: 1rem }
.offers, .helpers { --gap: 0.5rem }
.card { padding: 0.6rem 1rem }
.who { flex: 1 1 8rem; display: grid; min-width: 0; overflow-wrap: anywhere }
