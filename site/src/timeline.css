.timeline { padding: 0 1.25rem 1rem }
.timeline > p { margin-top: 0.9rem; font-size: 0.84rem; text-align: center; color: var(--muted-foreground) }
.empty { margin: 2rem }

.lane { display: grid; grid-template-columns: min(12.5rem, 40%) 1fr; align-items: center; gap: 0; width: 100%; height: auto; min-height: 28px; padding: 0; text-align: start }
.lane.outermost { min-height: 36px; border-top: 1px solid var(--border); border-radius: 0 }
button.lane:is(:hover, .picked) { background: var(--tone-wash) }

.axis { position: sticky; top: 0; z-index: 1; min-height: 36px; background: var(--paper) }
.axis small { bottom: 4px; top: auto; translate: -50% 0; font-size: min(0.78rem, 2.6vw); white-space: nowrap; color: var(--muted-foreground) }

.label { display: grid; padding-inline: 1rem 0.25rem; padding-block: 5px; line-height: 1.1 }
.label small { font-size: 0.66rem; line-height: 1 }
.outermost .label { padding-inline-start: 0.25rem }
.title { display: flex; align-items: center; gap: 0.45rem; min-width: 0 }
.title:has(:global(.phase-number)) + small { margin-top: 2px }
.name { overflow: hidden; text-overflow: ellipsis; white-space: nowrap }
.phase .name { font: 700 1.02rem var(--font-heading) }

.track { position: relative; align-self: stretch }
.track > * { position: absolute; top: 50%; translate: 0 -50% }
.tick { height: 100%; border-left: 1px solid var(--border) }

.bar {
  --start: black;
  --end: black;
  min-width: 7px;
  height: 12px;
  border-radius: 3px;
  background: color-mix(in oklab, var(--tone) 55%, var(--paper));
  mask: linear-gradient(to right, var(--start), black 35% 65%, var(--end));
}

.phase .bar { height: 18px; background: var(--tone) }
.open-start { --start: transparent }
.open-end { --end: transparent }

.timber { min-width: 7px; height: 7px; border: 1.5px solid var(--foreground); border-radius: 4px; background: var(--foreground) }
.timber.reused { background: var(--card) }
