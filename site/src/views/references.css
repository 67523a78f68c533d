.references { display: grid; grid-template-columns: minmax(0, 1fr); gap: 0.4rem }
p { margin: 0; font-size: 0.82rem }
ul { margin: 0; padding: 0; list-style: none; font: 1rem/1.5 var(--font-prose); overflow-wrap: anywhere }

/* Both styles ask for a hanging indent. */
.entries li { margin: 0 0 0.25rem; padding-inline-start: 2em; text-indent: -2em }

.strangers { padding: 0.6rem 0.9rem; border: 1px dashed var(--unmatched); border-radius: var(--radius) }
.strangers li { margin: 0 }
h3 { margin: 0 0 0.2rem; font: 600 0.82rem var(--font-sans); color: var(--muted-foreground) }

/* The draft stays in view beside its warnings, so a long list scrolls just as a long draft does. */
@media screen and (min-width: 60rem) {
  .references { flex: none; max-height: 28dvh; overflow-y: auto }
}
