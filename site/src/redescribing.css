.changes { max-height: 40dvh; margin-block: 0.75rem; padding: 0.5rem 0.9rem; overflow-y: auto; overflow-wrap: anywhere; list-style: none; border-radius: var(--radius); background: var(--paper) }
