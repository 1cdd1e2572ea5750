form { --code-min-height: 12rem; --code-max-height: 45dvh; grid-template-columns: minmax(0, 1fr); }
