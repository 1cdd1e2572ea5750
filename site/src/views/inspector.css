.inspector {
  display: flex;
  flex-direction: column;
  gap: 14px;
  padding: 16px;
  overflow-y: auto;
  border-inline: 1px solid var(--border);
  background: var(--background);
}

.inspector > *, label { flex: none; margin: 0; }
header { display: flex; align-items: center; justify-content: space-between; gap: 8px; }
h2 { margin: 0; font-size: 1rem; }
header h2 { font: 700 0.9rem var(--font-code); overflow-wrap: anywhere; }
input:not([type="checkbox"]), select, textarea { width: 100%; min-width: 0; }
#field-name, textarea { font-family: var(--font-code); font-size: 0.87rem; }
.inspector > small { margin-top: -8px; overflow-wrap: anywhere; }
.pair { display: grid; grid-template-columns: 1fr 1fr; gap: 10px; }
.switches { display: flex; flex-wrap: wrap; gap: 8px 20px; }
.remove { align-self: start; }

.guide { display: grid; gap: 14px; }
.guide dd { margin: 4px 0 0; font-size: 0.88rem; color: var(--muted-foreground); }

@media (max-width: 699px) {
  .inspector { border-inline: 0; border-block: 1px solid var(--border); }
  .inspector:has(.guide) { display: none; }
}
