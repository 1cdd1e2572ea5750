.outline { display: flex; flex-direction: column; min-height: 0; background: var(--background); }
header { padding: 12px 16px; }
h2 { margin: 0; font-size: 1rem; }
.tree { flex: 1; min-height: 0; padding: 0 8px; }

.hint {
  margin: 0;
  padding: 10px 16px;
  border-top: 1px solid var(--border);
  font-size: 0.8rem;
  color: var(--muted-foreground);
}

.field-row { display: flex; flex: 1; align-items: center; gap: 6px; min-width: 0; }
.field-row :global(svg) { flex: none; width: 15px; height: 15px; color: var(--muted-foreground); }
.name { font-family: var(--font-code); font-size: 0.87rem; }
.name.group { font-weight: 700; }
.trait { font-size: 0.75rem; font-style: italic; color: var(--muted-foreground); }

.mark {
  min-width: 1.5rem;
  margin-inline-start: auto;
  padding: 0 8px;
  overflow: hidden;
  border-radius: 99px;
  background: var(--tone-soft);
  color: var(--tone);
  font-size: 0.74rem;
  font-weight: 600;
  line-height: 1.6;
  text-overflow: ellipsis;
}

.menu-note { margin: 0; padding: 4px 10px; font-size: 0.8rem; color: var(--muted-foreground); }

@media (max-width: 1099px) {
  .tree { flex: auto; max-height: 55dvh; }
}
