.mark {
  flex: none;
  width: 16px;
  height: 16px;
  fill: none;
  stroke: var(--tone-ink);
  stroke-width: 1.4;
  stroke-linecap: round;
  stroke-linejoin: round;
}

rect { fill: var(--tone-wash); stroke: var(--tone) }
rect.phase { fill: var(--tone) }

.phase-number {
  flex: none;
  min-width: 1.7em;
  padding-inline: 0.35em;
  border: 1px solid var(--tone-ink);
  border-radius: 1em;
  font: 700 0.8rem/1.5 var(--font-sans);
  text-align: center;
  white-space: nowrap;
  background: var(--tone-ink);
  color: var(--card);
}

.phase-number.unsettled { background: var(--card); color: var(--tone-ink) }
