.finding h3 { margin: 0 0 0.35rem; font: 600 0.9rem var(--font-sans); overflow-wrap: anywhere }
