.chain { margin: 0; padding: 0; list-style: none; font-size: 0.9rem }
.chain li { margin: 0 }

.layer {
  padding: 0.25rem 0.6rem;
  border-inline-start: 4px solid var(--tone);
  border-radius: 4px;
  background: var(--tone-wash);
  line-height: 1.3;
  overflow-wrap: anywhere;
}

.layer small { display: block; color: var(--tone-ink) }

.chain .joint {
  display: flex;
  flex-wrap: wrap;
  align-items: baseline;
  gap: 0 0.5rem;
  margin-inline-start: 1.1rem;
  padding: 0.3rem 0 0.3rem 0.7rem;
  border-inline-start: 2px solid var(--line);
  font-size: 0.84rem;
}

.chain .dated { flex-direction: column; align-items: stretch; border-inline-start-style: dashed }
.chain .grouped { border-inline-start-style: dotted; color: var(--muted-foreground); font-style: italic }
.joint > cite { flex: 1 1 auto; text-align: end }
.dated > div { display: flex; align-items: baseline; justify-content: space-between; gap: 0.5rem }
cite { font-style: normal; color: var(--muted-foreground) }

.chain .joint.new { margin-block: 2px; padding-inline-end: 0.4rem; border-inline-start-color: var(--destructive); background: color-mix(in oklab, var(--destructive) 12%, transparent); font-weight: 600 }
b.new { padding: 0.05rem 0.4rem; border-radius: 4px; background: var(--destructive); color: var(--background) }
