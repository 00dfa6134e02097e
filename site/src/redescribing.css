.redescribing { width: min(38rem, 100vw - 1rem); max-width: none }

.changes { max-height: 40dvh; margin-block: 0.75rem; padding: 0.3rem 0.9rem; overflow-y: auto; overflow-wrap: anywhere; list-style: none; border-radius: var(--radius); background: var(--paper) }
.changes li { margin-block: 0.35rem }
