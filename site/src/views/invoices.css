.shelf, .editor {
  display: flex;
  flex-direction: column;
  gap: 12px;
  padding: 16px;
  overflow-y: auto;
  border-inline-end: 1px solid var(--border);
  background: var(--background);
}

.shelf > *, .editor > :global(*) { flex: none; }

ul {
  display: grid;
  grid-template-columns: minmax(0, 1fr);
  gap: 2px;
  margin: 0;
  padding: 0;
  list-style: none;
}

li { margin: 0; }

li button {
  display: flex;
  align-items: center;
  justify-content: space-between;
  gap: 8px;
  width: 100%;
  padding: 9px 10px;
  border-radius: var(--radius);
  text-align: start;
}

li button:hover, li button[aria-current="true"] { background: var(--muted); }
li button[aria-current="true"] .title { font-weight: 600; }
.title { min-width: 0; overflow-wrap: anywhere; }

.editor { --code-min-height: 20rem; --code-max-height: calc(100dvh - 9rem); }
header { display: flex; gap: 8px; }
header input { flex: 1; min-width: 0; font-weight: 600; }
.empty { place-self: center; }

@media (min-width: 1100px) {
  .empty { grid-column: 2 / -1; }
}

@media (max-width: 699px) {
  .editor { --code-min-height: 10rem; --code-max-height: 40dvh; }
}
