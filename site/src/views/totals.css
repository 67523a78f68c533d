.totals { display: grid; gap: 0.6rem }

.bar {
  display: flex;
  gap: 2px;
  height: 0.7rem;
  overflow: hidden;
  border-radius: 1rem;
}

.bar:not(:has(span)) { background: var(--secondary) }
.bar span { flex-basis: 0; min-width: 3px; background: var(--tint); transition: flex-grow 0.3s }

dl { display: flex; flex-wrap: wrap; justify-content: space-between; gap: 0.4rem 1rem; margin: 0 }
dl > div { display: block }
dt { font-size: 0.78rem; color: var(--foreground) }
dd { margin: 0 }
dd b { font: 600 1.25rem var(--font-prose) }
dd small { font-size: 0.72rem; color: var(--muted-foreground) }

dt::before {
  content: "";
  display: inline-block;
  width: 0.6em;
  height: 0.6em;
  margin-right: 0.45em;
  border-radius: 50%;
  background: var(--tint);
}

.scope { margin: 0; font-size: 0.78rem; color: var(--muted-foreground) }

@media (max-width: 36rem) {
  dl { display: grid; grid-template-columns: repeat(3, auto) }
}
