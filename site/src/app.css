.app { max-width: 100rem; margin-inline: auto; padding: 0 1.25rem 2rem }

.masthead { display: flex; flex-wrap: wrap; align-items: center; gap: 0.5rem 1rem; padding-block: 0.9rem }
h1 { font-size: 1.55rem; margin-inline-end: auto }
