header { display: flex; align-items: center; gap: 0.25rem; padding: 0.45rem 0.9rem; background: #2c2016 }

/* The bar is dark in both themes, but the menus and dialogs that open from it aren't. */
h1, header > :global(button) { color: #f5ecdc; color-scheme: dark }

.titles { display: flex; flex: 1; align-items: baseline; gap: 0.5rem; min-width: 0; margin-inline: 0.5rem }
h1 { flex: none; max-width: 100%; overflow: hidden; font-size: 1.35rem; text-overflow: ellipsis; white-space: nowrap }
input { flex: 0 1 22rem; min-width: 0; border-color: transparent; background: none; box-shadow: none; color: #d3c2a8 }
input:hover { border-color: #6b5a45 }
.emblem { flex: none; width: 34px; fill: none; stroke-width: 2.4; stroke-linecap: round }

@media (width < 640px) {
  .emblem { display: none }
  .titles { flex-direction: column; gap: 0; margin: 0 }
  header { gap: 0; padding-inline-end: 0.25rem }
  h1 { font-size: 1rem }
  input { flex: none; width: 100%; height: auto; min-height: 0; padding: 0; font-size: 0.85rem }
}
