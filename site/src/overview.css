.tally { display: flex; justify-content: space-between; margin: 0.2rem 0 0.4rem }
.tally dt { font-size: 0.84rem; font-weight: 400; color: var(--muted-foreground) }
.tally dd { margin: 0; font: 700 1.6rem/1.1 var(--font-heading) }
progress { width: 100% }
.aside-count { margin-bottom: 0.3rem; font-size: 0.84rem; color: var(--muted-foreground) }
