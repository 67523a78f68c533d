.paper {
  min-height: 10rem;
  overflow-y: auto;
  background: var(--card);
  border: 1px solid var(--border);
  border-radius: var(--radius);
  box-shadow: var(--paper-shadow);
}

.paper:focus-within { border-color: var(--ring) }

.layers { position: relative; overflow: clip }

/* The layers have to wrap their lines in just the same places. */
.backdrop, .ruler, textarea {
  margin: 0;
  padding: 1.25rem 1.5rem;
  border: 0;
  font: 1.0625rem/1.75 var(--font-prose);
  font-kerning: none;
  font-variant-ligatures: none;
  letter-spacing: normal;
  white-space: pre-wrap;
  overflow-wrap: break-word;
}

.backdrop { min-height: 18rem; color: transparent }
.ruler { position: absolute; inset: 0; visibility: hidden }
.ruler span { scroll-margin: 8rem }

textarea {
  position: absolute;
  inset: 0;
  width: 100%;
  height: 100%;
  max-height: none;
  overflow: hidden;
  resize: none;
  field-sizing: fixed;
  background: none;
  outline: none;
  box-shadow: none;
}
