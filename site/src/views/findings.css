.findings {
  display: flex;
  flex-direction: column;
  gap: 14px;
  padding: 20px clamp(12px, 2vw, 24px) 32px;
  overflow-y: auto;
  outline: none;
  position: relative;
}

h2, h3, p { margin: 0; }
h2 { font-size: 1.4rem; letter-spacing: -0.01em; }

.tally {
  display: flex;
  flex-wrap: wrap;
  gap: 4px 20px;
  margin: -6px 0 2px;
  padding: 0;
  list-style: none;
}

.tally li { font-size: 0.9rem; color: var(--muted-foreground); }
.tally strong { font-size: 1.1rem; color: var(--tone); }

.finding {
  display: grid;
  grid-template-columns: minmax(0, 1fr);
  gap: 10px;
  padding: 12px 16px 14px;
  border: 1px solid var(--border);
  border-top: 3px solid var(--tone);
  border-radius: var(--radius);
  background: var(--background);
  scroll-margin: 16px;
}

.finding.selected { box-shadow: 0 0 0 3px color-mix(in srgb, var(--tone) 35%, transparent); }

header, footer { display: flex; flex-wrap: wrap; align-items: center; gap: 4px 10px; }
header > button, footer > button { margin-inline-start: auto; }
h3 { font: 700 0.98rem var(--font-code); overflow-wrap: anywhere; }

h3 button {
  font: inherit;
  color: inherit;
  text-align: start;
  text-decoration: none;
  white-space: normal;
}

h3 button:hover { text-decoration: underline; }
p.edits { margin-top: -4px; }
.source { display: flex; flex-direction: row; align-items: center; gap: 10px; margin: 0; font-size: 0.92rem; }
.source select { width: auto; min-width: 0; margin: 0; text-overflow: ellipsis; }
.unused { font-size: 0.92rem; overflow-wrap: anywhere; }
.ways { justify-self: start; flex-wrap: wrap; }
.advice { flex: 1 1 16rem; font-size: 0.87rem; color: var(--muted-foreground); }
