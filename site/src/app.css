.app { max-width: 100rem; margin-inline: auto; padding: 0 1.25rem 2rem }

main { display: grid; grid-template-columns: 23rem minmax(0, 1fr); gap: 1.25rem; align-items: start }
.side { display: grid; gap: 1rem }
.alert { margin-bottom: 1rem }
