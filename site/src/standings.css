.standing { display: grid; gap: 0.25rem }
.badge { background: var(--warning); color: var(--background) }
.buttons { display: flex; gap: 0.15rem }
.buttons:has(.in-force) { flex-wrap: wrap; align-items: center }
.in-force { margin-inline-end: 0.35rem; white-space: nowrap }
.fit { font-weight: 600; white-space: nowrap }
.reason { font-size: 0.88rem; font-style: italic; line-height: 1.25; overflow-wrap: anywhere }
