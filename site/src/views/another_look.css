.another-look { display: grid; gap: 0.6rem }
h2 { margin: 0; font-size: 1.15rem }

.remedies { padding-bottom: 0.4rem }
.unsettled { columns: 9rem; margin: 0 0 0.4rem; padding: 0; list-style: none; font-size: 0.85rem; overflow-wrap: anywhere }
.unsettled li { margin: 0; padding-block: 0.15rem }
.unsettled button { font-weight: 600 }
