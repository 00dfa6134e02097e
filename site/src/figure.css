figure { display: flex; flex-direction: column; height: 100%; margin: 0 }
.canvas { position: relative; flex: 1; min-height: 0 }
.canvas :global(.zoomable-frame) { border: 0; border-radius: 0; background: none }
.canvas svg { width: 100%; height: 100%; user-select: none }
figcaption { margin: 0; padding: 0.4rem 1rem 0.6rem; font-size: 0.84rem; text-align: center; color: var(--muted-foreground) }

.shape { cursor: pointer; --edge: var(--tone); --edge-width: 1 }
.shape:hover { --edge-width: 2 }
.shape.picked { --edge: var(--foreground); --edge-width: 2.5 }
.shape:is(.drop-fits, .drop-circle) { --edge: var(--drop); --edge-width: 4 }
