.mark {
  flex: none;
  width: 16px;
  height: 16px;
  fill: none;
  stroke: var(--tone-ink);
  stroke-width: 1.4;
  stroke-linecap: round;
  stroke-linejoin: round;
}

rect { fill: var(--tone-wash); stroke: var(--tone) }
rect.phase { fill: var(--tone) }
