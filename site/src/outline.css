section { display: flex; flex-direction: column; height: 100%; background: var(--card) }
section > p { padding: 0.5rem 0.9rem }
.tray { background: var(--sidebar) }

header { display: flex; align-items: center; gap: 0.25rem; min-height: 2.75rem; padding: 0 0.5rem 0 0.9rem }
header h2 { margin-inline-end: auto }
header button { text-transform: capitalize }
header input { width: 9rem; height: 1.9rem; min-height: 0 }

.tree { flex: 1; min-height: 0; padding: 0 0.35rem 0.5rem }
.item { user-select: none }
.item.picked { background: var(--selected) }

.text { display: flex; flex: 1; align-items: center; gap: 0.45rem; min-width: 0 }
.name { overflow: hidden; text-overflow: ellipsis; white-space: nowrap }
.name.phase { font: 700 1.02rem var(--font-heading) }
.badge { flex: none; font-size: 0.68rem }

.span {
  flex: none;
  margin-inline-start: auto;
  font-size: 0.76rem;
  font-variant-numeric: tabular-nums;
  color: var(--muted-foreground);
}

.tree input { margin-inline-start: 0.4rem }
