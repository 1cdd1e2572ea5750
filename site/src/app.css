.app { display: flex; flex-direction: column; min-height: 100dvh; background: var(--desk); }

.top {
  display: flex;
  flex-wrap: wrap;
  align-items: center;
  gap: 4px 24px;
  padding: 8px 16px;
  border-bottom: 1px solid var(--border);
  background: var(--background);
}

h1 { margin: 0; display: flex; align-items: center; gap: 8px; font-size: 1.05rem; color: var(--primary-text); }
.tools { display: flex; align-items: center; gap: 4px; margin-inline-start: auto; }

.top :global([role="tablist"]) { margin: 0; border: 0; }

main { display: flex; flex: 1; min-height: 0; }
.screen { display: grid; flex: 1; min-width: 0; margin: 0; padding: 0; grid-template-rows: minmax(0, 1fr); }
.draft-screen { grid-template-columns: minmax(20rem, 25%) 17.5rem minmax(0, 1fr); }
.invoices-screen { grid-template-columns: 18rem minmax(0, 4fr) minmax(0, 5fr); }
.notice-screen { position: relative; display: flex; flex-direction: column; padding-inline: 12px; overflow-y: auto; }

@media print {
  .top { display: none; }
  .app, main, .notice-screen { display: block; overflow: visible; background: none; }
}

@media screen and (min-width: 1100px) {
  .app { height: 100dvh; }
}
