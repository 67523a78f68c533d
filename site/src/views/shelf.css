.shelf { display: flex; flex-wrap: wrap; gap: 1rem 2rem }
section { flex: 3 1 36rem; display: grid; grid-template-columns: minmax(0, 1fr); align-content: start; gap: 0.4rem; min-width: 0 }
.terms { flex: 1 1 21rem }

ul { display: flex; flex-wrap: wrap; gap: 0.75rem; margin: 0; padding: 0; list-style: none; outline: none }
li { margin: 0; min-width: 0 }

.reading {
  position: relative;
  flex: 20 1 14rem;
  background: var(--card);
  border: 1px solid var(--border);
  border-radius: var(--radius);
  box-shadow: var(--paper-shadow);
}

.reading:hover { border-color: var(--input) }
.reading .icon { position: absolute; top: 0.35rem; right: 0.35rem }
.reading b { padding-right: 1.5rem; font: 600 1rem/1.4 var(--font-prose) }
.reading b, .reading small { overflow: hidden; text-overflow: ellipsis; white-space: nowrap }
.reading small { font-size: 0.76rem; color: var(--muted-foreground) }

.reading .plain {
  display: grid;
  grid-template-columns: minmax(0, 1fr);
  align-content: start;
  gap: 0.1rem;
  width: 100%;
  height: 100%;
  padding: 0.65rem 0.9rem;
  text-align: start;
}

.opening {
  display: -webkit-box;
  -webkit-box-orient: vertical;
  -webkit-line-clamp: 2;
  overflow: hidden;
  font: italic 0.9rem/1.35 var(--font-prose);
  color: var(--muted-foreground);
}

.add { flex: 1 0 8rem }

.add button {
  flex-direction: column;
  width: 100%;
  height: 100%;
  min-height: 4.5rem;
  background: none;
  border: 1px dashed var(--input);
  box-shadow: none;
}

.add button:hover { background: var(--card) }
.add:only-child button { min-height: 6.5rem }

.ambiguity { margin: 0.6rem 0 0; overflow-wrap: anywhere }
