.result {
  position: relative;
  display: flex;
  flex-direction: column;
  gap: 12px;
  padding: 20px clamp(12px, 2vw, 24px) 32px;
  overflow-y: auto;
}

.result > :global(*) { flex: none; }
h2, h3, dl, .reason { margin: 0; }
h2 { font-size: 1.4rem; letter-spacing: -0.01em; }
h3 { margin-top: 8px; font-size: 1rem; }
header { display: flex; align-items: end; justify-content: space-between; gap: 8px; }

.checks, .ledger {
  padding: 12px 16px;
  border: 1px solid var(--border);
  border-radius: var(--radius);
  background: var(--background);
}

.reason + .reason { margin-top: 4px; }
.ledger :global(:is(th, td)) { min-width: 0; padding-inline: 0 10px; font-size: 0.87rem; }
