form { display: flex; flex-flow: row wrap; align-items: end; gap: 0.6rem; max-width: none; padding: 0.8rem; border-radius: var(--radius); background: var(--paper) }
label { flex: 1 1 6rem; min-width: 0 }
label.long { flex: 2 1 10rem }
label.tick { flex-basis: 18rem; align-self: center }
label:not(.tick) > * { width: 100%; min-width: 0 }
p { flex-basis: 100% }
button { align-self: end }
