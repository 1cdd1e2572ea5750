.toolbar, .paper { flex: none; width: min(100%, 58rem); margin-inline: auto; }
.toolbar { display: flex; flex-wrap: wrap; align-items: center; gap: 4px 16px; padding: 12px 0; }
.toolbar label, .toolbar select { width: auto; margin: 0; }
.toolbar .row { --gap: 4px; }
.empty { margin: auto; }

.paper {
  display: grid;
  grid-template-columns: minmax(0, 1fr);
  gap: 36px;
  margin-bottom: 40px;
  padding: clamp(16px, 5vw, 56px);
  border-top: 6px solid var(--primary);
  background: var(--background);
  box-shadow: 0 1px 3px rgb(0 0 0 / 12%), 0 12px 32px rgb(0 0 0 / 8%);
}

h2, h3, h4, p { margin: 0; }
h2 { margin: 4px 0 8px; font: 700 clamp(1.4rem, 4vw, 2rem) / 1.2 Georgia, "DejaVu Serif", serif; }
h3 { font: 700 1.3rem Georgia, "DejaVu Serif", serif; color: var(--tone, inherit); }
h4 { font: 700 0.98rem var(--font-code); overflow-wrap: anywhere; }
.lead { font-size: 1.1rem; }

header input {
  width: 100%;
  margin-inline-start: -6px;
  padding-inline: 6px;
  border-color: transparent;
  background: none;
  box-shadow: none;
  color: var(--primary-text);
  font-weight: 700;
  letter-spacing: 0.08em;
  text-transform: uppercase;
}

header input:hover { border-color: var(--border); }

section, .entry { display: grid; grid-template-columns: minmax(0, 1fr); gap: 8px; }
.entry { margin-top: 8px; padding-top: 16px; border-top: 1px solid var(--border); }
.entry :global(.example) { margin-bottom: 8px; }
.decision { overflow-wrap: anywhere; }
.converted { margin: 0 0 8px; break-inside: avoid; }
figcaption { margin: 0 0 6px; font-size: 0.92rem; font-weight: 600; }

@media print {
  .toolbar { display: none; }
  .paper { width: auto; margin: 0; padding: 0; border: 0; box-shadow: none; }
  .paper, section, .entry { display: block; }
  section { margin-top: 28px; }
  h3, h4 { break-after: avoid; }
}
