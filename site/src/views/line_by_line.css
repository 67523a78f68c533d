.line-by-line, ol, li { display: grid; grid-template-columns: minmax(0, 1fr); gap: 0.6rem }
ol { gap: 1rem; margin: 0; padding: 0; outline: none }
li { gap: 0.35rem; margin: 0; scroll-margin: 1rem }
.has-caret :global(.evidence) { border-color: var(--ring) }
label { font-size: 0.82rem; font-weight: 400 }

.plain-line, .note { margin: 0; padding-inline: 1.2rem; overflow-wrap: break-word }
.plain-line { font: 1.0625rem/1.65 var(--font-prose) }
.note { display: flex; align-items: center; gap: 0.35rem; font-size: 0.8rem }

.no-warnings {
  display: grid;
  justify-items: center;
  gap: 0.8rem;
  margin: 0;
  padding: 4.5rem 2rem;
  border: 1px dashed var(--unmatched);
  border-radius: var(--radius);
  font: 1.1rem/1.5 var(--font-prose);
  text-align: center;
  text-wrap: balance;
}

.no-warnings :global(svg) { width: 2rem; height: 2rem; color: var(--primary-text) }
