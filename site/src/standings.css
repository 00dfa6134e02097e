.standing { display: grid; gap: 0.25rem }
.badge { background: var(--warning); color: var(--background) }
.buttons { display: flex; gap: 0.15rem }
.fit { font-weight: 600; white-space: nowrap }
.reason { font-size: 0.88rem; font-style: italic; line-height: 1.25; overflow-wrap: anywhere }
