textarea { height: min(18rem, 28dvh); field-sizing: fixed; font: 1rem/1.55 var(--font-prose) }

.details { display: flex; flex-wrap: wrap; gap: 0.75rem }
.details label { flex: 3 1 10rem; min-width: 0 }
.details .year { flex: 1 1 5rem }
.details .kind { align-self: center }
.details input:not([type="checkbox"]) { width: 100% }
.preview { overflow-wrap: anywhere }
