.evidence {
  display: grid;
  grid-template-columns: minmax(0, 1fr);
  gap: 0.7rem;
  padding: 0.9rem 1.15rem 1rem;
  background: var(--card);
  border: 1px solid var(--border);
  border-radius: var(--radius);
  box-shadow: var(--paper-shadow);
  overflow-wrap: break-word;
  break-inside: avoid;
}

header { display: flex; flex-wrap: wrap; align-items: baseline; gap: 0 0.6rem }
header p { margin: 0; font-size: 0.82rem; color: var(--muted-foreground) }
h3 { margin: 0; font: 650 0.85rem/1.5 var(--font-sans); color: var(--warning) }
.concern-copied h3, .concern-uncredited h3 { color: var(--destructive) }

.yours, blockquote { margin: 0; padding: 0; border: 0; font: 1.0625rem/1.65 var(--font-prose); color: var(--foreground) }
.original { font-style: italic }
cite { display: inline-block; font: 0.78rem var(--font-sans); color: var(--muted-foreground) }
cite::before { content: "— " }

.tone-copied { --tint: var(--copied) }
.tone-kept { --tint: var(--close) }
.tone-swapped { --tint: var(--swapped) }

mark.tone-kept { border-bottom: 0 }
mark.tone-swapped { border-bottom-style: dashed }
mark.lit { background: color-mix(in srgb, var(--tint) 55%, transparent) }

.loom { display: grid; grid-template-columns: auto minmax(0, 1fr); gap: 0.6rem }
.loom svg { width: 100%; height: 60px }
.loom g { fill: var(--tint) }
.words { fill: var(--unmatched) }
.thread { opacity: 0.3; transition: opacity 0.15s }
.lit .thread { opacity: 0.8 }

.labels {
  display: grid;
  align-content: space-between;
  margin-block: -3px;
  font-size: 0.68rem;
  line-height: 1;
  color: var(--muted-foreground);
}

.swaps { display: flex; flex-wrap: wrap; gap: 0.3rem; margin: 0; padding: 0; list-style: none }
.swaps b { font-weight: 500; color: var(--foreground) }
.swaps .lit { border-color: var(--swapped) }

.swaps li {
  margin: 0;
  padding: 0.05rem 0.55rem;
  border: 1px solid var(--border);
  border-radius: 1rem;
  font-size: 0.76rem;
  color: var(--muted-foreground);
}
