@import "stet/look";

@palette { color: #7a4b22; gray: warm }

:root {
  --font-size: 14px;
  --font-heading: "Iowan Old Style", "Palatino Linotype", Palatino, Georgia, "Liberation Serif", serif;
  --radius: 6px;
  --paper: light-dark(#f7f2e7, #1d1915);
  --line: light-dark(#8f8270, #8a7d6b);
}

h1, h2, h3, p, hgroup { margin: 0 }
h1, h2 { font-family: var(--font-heading); letter-spacing: 0 }
dialog > h2 { margin-block-end: 0.9rem; font-size: 1.45rem }

h3, .caption {
  font: 600 0.72rem/1.3 var(--font-sans);
  letter-spacing: 0.07em;
  text-transform: uppercase;
  color: var(--muted-foreground);
}

/* Each phase has a tone, which everything in it shares. Red is kept for contradictions. */
.tone-0 { --hue: 195 }
.tone-1 { --hue: 100 }
.tone-2 { --hue: 58 }
.tone-3 { --hue: 325 }
.tone-4 { --hue: 250 }
.tone-5 { --hue: 142 }
.tone-6 { --hue: 288 }
.tone-7 { --hue: 355 }
.tone-8 { --hue: 168 }
.tone-9 { --hue: 222 }

[class*="tone-"] {
  --chroma: 0.11;
  --tone: light-dark(oklch(0.6 var(--chroma) var(--hue)), oklch(0.68 var(--chroma) var(--hue)));
  --tone-ink: color-mix(in oklab, var(--tone) 50%, var(--foreground));
  --tone-wash: color-mix(in oklab, var(--tone) 22%, var(--card));
}

.tone-none { --hue: 75; --chroma: 0.015 }

/* A full-width button with a mark, a name and a note. */
.line { display: flex; align-items: center; gap: 0.45rem; margin-inline: -0.4rem; padding: 0.2rem 0.4rem; border-radius: 4px; text-align: start }
.line:hover { background: var(--secondary) }
.line .name { flex: 1; min-width: 0; overflow-wrap: anywhere }
.line .why { color: var(--primary-text); font-weight: 600 }

/* What something is being held over. */
.drop-fits { --drop: var(--success-mark) }
.drop-circle { --drop: var(--destructive) }
:is(.drop-fits, .drop-circle):not(svg *) { outline: 2px solid var(--drop); outline-offset: -2px }
