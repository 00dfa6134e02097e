pre { margin: 0.2rem 0 0; padding: 0.4rem 0.7rem; font-size: 0.82rem }
.empty { padding: 1rem }
h2 + p { margin-bottom: 1rem }
