header { display: flex; align-items: center; gap: 0.25rem; padding: 0.45rem 0.9rem; background: #2c2016; color: #f5ecdc }
hgroup { display: flex; flex: 1; flex-direction: row; align-items: baseline; gap: 0.9rem; min-width: 0; margin-inline-start: 0.5rem }
h1, p { margin: 0; overflow: hidden; text-overflow: ellipsis; white-space: nowrap }
h1 { flex: none; max-width: 100%; font-size: 1.35rem }
p { font-size: 0.95rem; color: #c9b79d }
.emblem { flex: none; width: 34px; fill: none; stroke-width: 2.4; stroke-linecap: round }
