.welcome h2 { margin-bottom: 0.3rem; font-size: 1.45rem; line-height: 1.2 }
.temptation { padding: 0.8rem; border-radius: var(--radius); background: var(--paper) }
.temptation button { margin-top: 0.5rem }
