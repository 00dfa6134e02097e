figure { display: flex; flex-direction: column; height: 100%; margin: 0 }
.canvas { position: relative; flex: 1; min-height: 0 }
.canvas :global(.zoomable-frame) { border: 0; border-radius: 0; background: none }
.canvas svg { width: 100%; height: 100%; user-select: none }

/* The zoom buttons sit beside the caption, where they can cover nothing. */
.canvas :global(.zoomable-buttons) { inset-block: 100% auto }
figcaption { align-content: center; min-height: 2.75rem; margin: 0; padding-block: 0 0.6rem; padding-inline: 1rem 9.5rem; font-size: 0.84rem; color: var(--muted-foreground) }

.shape { cursor: pointer; --edge: var(--tone); --edge-width: 1 }
.shape:hover { --edge-width: 2 }
.shape.picked { --edge: var(--foreground); --edge-width: 2.5 }
.shape:is(.drop-fits, .drop-circle) { --edge: var(--drop); --edge-width: 4 }
