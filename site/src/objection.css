.objection { width: min(58rem, 100vw - 1rem); max-width: none; padding: 0; border-top: 5px solid var(--destructive) }
.caption { color: var(--destructive) }
.objection h2 { margin: 0.25rem 0 0; font-size: 1.75rem; outline: none }
.objection h3 { margin: 0 0 0.5rem }
.entries { display: flex; flex-wrap: wrap; gap: 0.3rem 1.5rem; margin: 0.6rem 0 0; padding: 0; list-style: none; overflow-wrap: anywhere }
.entries li { margin: 0 }

.pending { margin-top: 0.6rem; color: var(--warning); overflow-wrap: anywhere }
.doubt { flex: none; height: 1.5rem; min-height: 0; padding: 0 0.45rem; font-size: 0.78rem }

.case { display: grid; grid-template-columns: repeat(auto-fit, minmax(15rem, 1fr)); align-items: start; gap: 1.5rem; margin-top: 1.25rem }

.offer { display: flex; flex-wrap: wrap; align-items: center; gap: 0.5rem 1rem; margin-top: 0.5rem; padding: 0.7rem 0.9rem; border-radius: var(--radius); background: var(--paper) }
.offer > div { flex: 1 1 16rem }

.objection > .grounds { margin: 0; padding: 1.5rem 1.5rem 1.25rem }
.objection > .choices { margin: 0; padding: 0.8rem 1.5rem 0; border-top: 1px solid var(--border) }
.objection > footer { display: flex; justify-content: end; margin: 0; padding: 0.8rem 1.5rem 1rem; border: 0 }

/* Long chains scroll by themselves, so the choices stay in sight, if there's room for both. */
@media screen and (height >= 500px) {
  .objection[open] { display: flex; flex-direction: column; gap: 0 }
  .grounds { min-height: 0; overflow-y: auto }
  .choices { flex: none; max-height: 30dvh; overflow-y: auto }
}

@media screen and (height >= 500px) and (width >= 640px) {
  .choices { max-height: 45dvh }
  .offer > div { max-height: 5.5rem; overflow-y: auto }
}
