.rival { display: grid; gap: 0.6rem; margin-bottom: 1rem }
