p { margin: 0 }
textarea { min-height: 7rem; padding: 0.8rem 1rem; font: 1.125rem/1.6 var(--font-prose) }
footer { justify-content: end; margin-top: 0.5rem }

.cues { display: flex; flex-wrap: wrap; align-items: baseline; gap: 0.2rem 0.8rem; color: var(--muted-foreground) }
.cues mark { font: 1rem var(--font-prose); color: var(--foreground) }
