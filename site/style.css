@import "stet/look";

@palette { color: #1f5f6b; gray: warm; buttons: ink }

:root {
  --font-prose: "Iowan Old Style", Charter, "Sitka Text", Cambria, Georgia, "Liberation Serif", serif;
  --font-heading: var(--font-prose);
  --radius: 0.5rem;
  --paper-shadow: 0 1px 2px rgb(60 40 10 / 0.06), 0 6px 18px -8px rgb(60 40 10 / 0.12);

  --quoted: light-dark(#2a9d8f, #3fbfae);
  --copied: light-dark(#e0475b, #f0697b);
  --close: light-dark(#f0b517, #d9b445);
  --term: light-dark(#8672d9, #a394ee);
  --unmatched: light-dark(#c4bdae, #625e56);
  --swapped: light-dark(#b87400, #ff9f1c);
}

html, body { background: light-dark(#f7f3ea, #161513) }

/* Each category has one color, wherever it appears. */
.is-quoted { --tint: var(--quoted) }
.is-copied { --tint: var(--copied) }
.is-close { --tint: var(--close) }
.is-term { --tint: var(--term) }
.is-unmatched { --tint: var(--unmatched) }

/* The underlines tell the categories apart without their colors. */
mark {
  padding: 0;
  color: inherit;
  background: color-mix(in srgb, var(--tint) 22%, transparent);
  border-radius: 2px 2px 0 0;
  border-bottom: 2px solid var(--tint);
}

mark.is-close { border-bottom-style: dashed }
mark.is-quoted { border-bottom: 0 }
mark.is-term { background: none; border-bottom-style: dotted }

.page { max-width: 90rem; margin: auto; padding: 1.25rem clamp(1rem, 3vw, 2.5rem) }
.page > .out-of-sight { visibility: hidden }
.page > main { display: grid; grid-template-columns: minmax(0, 1fr); gap: 1.25rem }

.masthead, .masthead hgroup, .heading { display: flex; flex-wrap: wrap; align-items: baseline; gap: 0.25rem 0.9rem }
.masthead { justify-content: space-between; row-gap: 0.6rem; margin-bottom: 1rem }
.masthead h1 { font-size: 1.9rem; font-weight: 600; letter-spacing: -0.01em }
.masthead em { color: var(--primary-text) }
.masthead p, .heading p { margin: 0; color: var(--muted-foreground) }

.heading { min-height: 2rem }
.heading h2 { margin: 0; font: 600 1.3rem/2rem var(--font-prose) }
.heading p { font-size: 0.82rem }
.heading .end { --gap: 0.25rem; margin-inline-start: auto; align-self: center }

.workspace { display: grid; grid-template-columns: minmax(0, 1fr); gap: 2rem; align-items: start }
.writing { display: flex; flex-direction: column; gap: 1.25rem }
.drafting { display: flex; flex-direction: column; gap: 0.6rem }
.restyle { flex: none; align-self: end }

.colophon { margin-top: 2.5rem; font-size: 0.8rem; text-align: center; color: var(--muted-foreground) }

@media screen and (min-width: 60rem) {
  .workspace { grid-template-columns: minmax(0, 1fr) minmax(0, 1.08fr) }
  .writing { position: sticky; top: 0.5rem; max-height: max(34rem, 100dvh - 1.5rem) }
  .drafting { min-height: 0 }
}

/* The page's own dialogs. */
dialog.sheet-of-paper { width: min(44rem, 100vw - 1.5rem); max-width: none }
.sheet-of-paper form { max-width: none; grid-template-columns: minmax(0, 1fr) }
.sheet-of-paper h2 { font: 600 1.45rem/1.2 var(--font-prose) }
.sheet-of-paper footer .aside { margin-inline-end: auto }
dialog.closed-book::backdrop { background: radial-gradient(circle at 50% 40%, #27565f, #10282d) }

/* A sentence that's held up to be read. */
.specimen {
  margin: 0;
  padding: 0.7rem 1rem 0.8rem;
  border-radius: var(--radius);
  background: color-mix(in srgb, var(--tint) 14%, transparent);
}

.specimen figcaption { margin: 0; font-size: 0.78rem; color: var(--muted-foreground) }
.specimen p { margin: 0; font: 1.0625rem/1.6 var(--font-prose); overflow-wrap: break-word }
