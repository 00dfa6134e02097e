.carried {
  position: fixed;
  top: min(var(--y) + 14px, 100dvh - 5rem);
  left: min(var(--x) + 14px, 100vw - 15.5rem);
  z-index: 10;
  display: grid;
  max-width: 15rem;
  padding: 0.4rem 0.7rem;
  border: 1px solid var(--line);
  border-radius: var(--radius);
  background: var(--popover);
  box-shadow: 0 6px 18px #0003;
  font-size: 0.88rem;
  line-height: 1.35;
  pointer-events: none;
}

.fits { border-color: var(--success); background: var(--success-soft); color: var(--success) }
.circle { border-color: var(--destructive); background: var(--destructive-soft); color: var(--destructive) }
