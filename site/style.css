@import "stet/look";

@palette { color: #0b6b53; gray: warm }

:root {
  --font-size: 15px;
  --font-code: ui-monospace, "SF Mono", "Cascadia Mono", "DejaVu Sans Mono", monospace;
  --desk: light-dark(#f5f2ea, #0b0b0a);
}

/* Each verdict has one color, wherever it's shown. */
.stuck { --tone: light-dark(#b3261e, #ff9d92); }
.misread { --tone: light-dark(#7137b8, #cfadff); }
.converts { --tone: light-dark(#8a5300, #f3c160); }
.safe { --tone: light-dark(#12693f, #7bd8a3); }
.neutral { --tone: var(--muted-foreground); }

.stuck, .misread, .converts, .safe, .neutral {
  --tone-soft: color-mix(in srgb, var(--tone) 12%, transparent);
}
