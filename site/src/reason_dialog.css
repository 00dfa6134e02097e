.said { margin-block-end: 0.9rem; overflow-wrap: anywhere }
