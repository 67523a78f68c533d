.references { display: grid; grid-template-columns: minmax(0, 1fr); gap: 0.4rem }
p { margin: 0; font-size: 0.82rem }
ul { margin: 0; padding: 0; list-style: none; font: 1rem/1.5 var(--font-prose); overflow-wrap: anywhere }

/* Both styles ask for a hanging indent. */
.entries li { margin: 0 0 0.25rem; padding-inline-start: 2em; text-indent: -2em }
