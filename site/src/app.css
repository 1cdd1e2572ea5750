.app { display: flex; flex-direction: column; min-height: 100dvh; background: var(--desk); }

.top {
  display: flex;
  flex-wrap: wrap;
  align-items: center;
  gap: 4px 24px;
  padding: 8px 16px;
  border-bottom: 1px solid var(--border);
  background: var(--background);
}

h1 { margin: 0; display: flex; align-items: center; gap: 8px; font-size: 1.05rem; color: var(--primary-text); }
.tools { display: flex; align-items: center; gap: 4px; margin-inline-start: auto; }

.drafting { display: grid; flex: 1; min-height: 0; grid-template-columns: 24rem 17rem minmax(0, 1fr); }

@media screen and (min-width: 1100px) {
  .app { height: 100dvh; }
}
