.drawings { display: flex; flex-direction: column; height: 100%; background: var(--paper) }
.tabs { flex: none; margin: 0; padding-inline: 1rem; overflow-x: auto }
.panel { flex: 1; min-height: 0; margin: 0; padding: 0; overflow: auto }
.empty { margin: 2rem }
