code { padding: 0 3px; border: 0; font: 0.88em var(--font-code); overflow-wrap: anywhere; }
.path { display: block; padding: 0; background: none; font-size: 0.8rem; overflow-wrap: normal; }

.verdict {
  padding: 1px 10px;
  border-radius: 99px;
  background: var(--tone-soft);
  color: var(--tone);
  font-size: 0.8rem;
  font-weight: 600;
  white-space: nowrap;
}

.example { display: grid; grid-template-columns: minmax(0, 1fr); gap: 10px; break-inside: avoid; }
.checks { margin: 0; }

.listing {
  padding: 8px 0;
  overflow: hidden;
  border: 1px solid var(--border);
  border-radius: var(--radius);
  background: var(--card);
}

.listing > div { opacity: 0.75; }

.listing > .marked {
  opacity: 1;
  background: var(--tone-soft);
  box-shadow: inset 3px 0 var(--tone);
  print-color-adjust: exact;
}

.listing > div :global(*) { padding-block: 0; background: none; }

.misreading {
  margin: 0;
  padding: 8px 12px;
  border-radius: var(--radius);
  background: var(--tone-soft);
}

.check {
  display: grid;
  grid-template-columns: 7.5rem minmax(0, 1fr);
  padding: 2px 0;
  font-size: 0.92rem;
}

dt {
  display: flex;
  align-self: start;
  align-items: center;
  gap: 6px;
  font-weight: 600;
  color: var(--tone);
}

dd { margin: 0; }

@media (max-width: 699px) {
  .check { grid-template-columns: minmax(0, 1fr); }
}
