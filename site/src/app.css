.app { display: flex; flex-direction: column; min-height: 100dvh; background: var(--desk); }
.unreadable {
  display: flex;
  flex-wrap: wrap;
  align-items: center;
  gap: 8px 12px;
  margin: 0;
  border-radius: 0;
}

.top {
  display: flex;
  flex-wrap: wrap;
  align-items: center;
  gap: 4px 28px;
  padding: 8px 16px;
  border-bottom: 1px solid var(--border);
  background: var(--background);
}

h1 {
  display: flex;
  align-items: center;
  gap: 8px;
  margin: 0;
  color: var(--primary-text);
  font-size: 1.05rem;
}

.top :global([role="tablist"]) { margin: 0; border: 0; box-shadow: none; }
.tools { display: flex; flex-wrap: wrap; align-items: center; gap: 4px; margin-inline-start: auto; }

main { display: flex; flex: 1; min-height: 0; }

.screen {
  display: grid;
  flex: 1;
  grid-template-columns: minmax(0, 1fr);
  align-content: start;
  min-width: 0;
  margin: 0;
  padding: 0;
}

.notice-screen {
  position: relative;
  display: flex;
  flex-direction: column;
  padding-inline: 12px;
  overflow-y: auto;
}

@media screen and (max-width: 699px) {
  .tools { width: 100%; gap: 0; justify-content: space-between; }
  .tools :global(button.ghost) { padding-inline: 6px; }
}

/* Two panes go side by side, with the results under them. */
@media screen and (min-width: 700px) and (max-width: 1099px) {
  .draft-screen { grid-template-columns: minmax(0, 1fr) 19rem; }
  .invoices-screen { grid-template-columns: 18rem minmax(0, 1fr); }
  .screen > :global(:nth-child(3)) { grid-column: 1 / -1; border-top: 1px solid var(--border); }
}

/* Three panes fill the window, and each scrolls by itself. */
@media screen and (min-width: 1100px) {
  .app { height: 100dvh; }
  .screen { grid-template-rows: minmax(0, 1fr); }
  .draft-screen { grid-template-columns: minmax(21rem, 25%) 17.5rem minmax(0, 1fr); }
  .invoices-screen { grid-template-columns: 17.5rem minmax(0, 3fr) minmax(0, 4fr); }
}

@media print {
  .top, .unreadable { display: none; }
  .app, main, .screen { display: block; overflow: visible; background: none; }
}
