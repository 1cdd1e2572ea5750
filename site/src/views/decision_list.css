.decisions { display: flex; flex-wrap: wrap; gap: 6px; margin: 0; padding: 0; list-style: none; }
li { max-width: 100%; margin: 0; }
li > button { height: auto; white-space: normal; overflow-wrap: anywhere; text-align: start; }

.made {
  display: flex;
  flex: 1 0 100%;
  flex-wrap: wrap;
  align-items: center;
  gap: 2px 4px;
  padding: 6px 6px 6px 12px;
  border-radius: var(--radius);
  background: var(--muted);
  box-shadow: inset 3px 0 var(--primary);
}

.made > p { flex: 1 1 14rem; min-width: 0; margin: 0; font-size: 0.92rem; overflow-wrap: anywhere; }
.spoiled { --spoiled: light-dark(#b3261e, #ff9d92); box-shadow: inset 3px 0 var(--spoiled); }
.spoiled strong { color: var(--spoiled); }
