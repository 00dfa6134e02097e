.register { display: grid; grid-template-columns: minmax(0, 1fr); align-content: start; gap: 0.9rem; min-height: 100%; padding: 0.9rem; background: var(--background) }

/* Deposits sort as numbers, but read as names. */
.register :global(:is(th, td)) { text-align: start }
.register :global(td .name) { max-width: 9.5rem; overflow: hidden; text-overflow: ellipsis; white-space: nowrap }
.register :global(th button) { flex-direction: row }
.register :global(input[type="search"]) { max-width: 12rem }

/* The pane is narrow, so cells wrap and keep close, or the last column would be cut off. */
.register :global(:is(th, td):not(:last-child)) { padding-inline: 0 0.75rem; white-space: normal }

.register :global(tr:has(.aside)) { --row-background: var(--warning-soft) }

/* Beside a standing, names give up some of their room as the pane narrows. */
@media (width >= 640px) {
  .register { container-type: inline-size }
  .register :global(tr:has(.standing) .name) { max-width: clamp(5rem, 27cqw - 3.4rem, 9.5rem) }
}
