form { grid-template-columns: minmax(0, 1fr); overflow-wrap: anywhere; }
input { min-width: 0; font-family: var(--font-code); }
.more { justify-self: start; }

.pairs {
  display: grid;
  grid-template-columns: minmax(0, 1fr) minmax(0, 1fr) auto;
  align-items: end;
  gap: 6px 8px;
}
