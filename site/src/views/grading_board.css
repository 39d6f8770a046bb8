.ladder { display: flex; padding-top: 5.6rem }

/* --milk is how far along the ladder a column is, so the columns cloud over as the amber does. */
.grade {
  --tone: color-mix(in oklab, #e99a0b, #efe3bd var(--milk));
  flex: 1 1 0;
  min-width: 0;
  min-height: clamp(14rem, 100dvh - 27rem, 28rem);
  display: flex;
  flex-direction: column;
  border-top: 5px solid var(--tone);
  background: linear-gradient(color-mix(in oklab, var(--tone) 16%, var(--sheet)), var(--sheet) 11rem);
  border-bottom: 1px solid var(--rule);
}
.grade:first-child { border-radius: var(--radius) 0 0 var(--radius); border-left: 1px solid var(--rule) }
.grade:last-child { border-radius: 0 var(--radius) var(--radius) 0; border-right: 1px solid var(--rule) }

h2 { font-size: 1.15rem; overflow-wrap: anywhere }
.grade h2 { text-align: center; padding: 0.7rem 0.4rem 0.2rem }
.grade h2 button { display: inline; width: auto; font: inherit; text-align: inherit }
.grade h2 button:hover { background: none; text-decoration: underline dotted }

/* A reference stands on the line between its two grades. */
.divider { position: relative; flex: none; width: 2px; background: var(--brass) }
.reference {
  position: absolute;
  bottom: calc(100% + 0.45rem);
  left: 50%;
  translate: -50%;
  width: 5.6rem;
  min-height: 4.7rem;
  display: grid;
  gap: 0.15rem;
  place-content: center;
  justify-items: center;
  padding: 0.2rem;
  border: 2px solid var(--brass);
  border-radius: 2.8rem 2.8rem 0.5rem 0.5rem;
  background: var(--velvet);
  color: #fbeed2;
}
.reference:hover { border-color: #ffc453 }
.reference.vacant { border-style: dashed; background: var(--sheet); color: var(--primary-text); line-height: 1.1; text-align: center }
.divider::before { content: ""; position: absolute; bottom: 100%; width: 2px; height: 0.5rem; background: inherit }
.reference :global(.stone) { width: 3.2rem }
.reference .label { display: -webkit-box; -webkit-box-orient: vertical; -webkit-line-clamp: 2; overflow: hidden; word-break: break-all; text-align: center }

.ungraded {
  margin-top: 1rem;
  padding: 0.7rem 0.5rem 0.2rem;
  border: 1px solid var(--rule);
  border-radius: var(--radius);
  background: var(--sheet);
}
.ungraded header { display: flex; flex-wrap: wrap; align-items: baseline; gap: 0.2rem 0.9rem; padding-inline: 0.6rem }
.ungraded header h2 { margin: 0 }
.ungraded header p { flex: 1 1 12rem; font-size: 0.82rem; color: var(--muted-foreground) }
.ungraded header button { align-self: center }

.tiles {
  flex: 1;
  display: grid;
  grid-template-columns: repeat(auto-fill, minmax(4.4rem, 1fr));
  align-content: start;
  gap: 0.25rem;
  margin: 0;
  padding: 0.4rem;
  list-style: none;
}
.ungraded .tiles { grid-template-columns: repeat(auto-fill, minmax(5.8rem, 1fr)); min-height: 4rem }

/* The sortable list's rows lose their boxes, and each handle has a strip to itself, above the stone. */
.tiles :global(.sortable-row) { display: block; margin: 0; padding: 0; border: 0 }
.tiles :global(.sortable-row:not(.lifted)) { position: relative; background: none }
.tiles :global(.sortable-handle) { position: absolute; z-index: 1; top: 0; left: calc(50% - 0.75rem); width: 1.5rem; height: 1.5rem; min-height: 0; margin: 0; padding: 6px 3px; opacity: 0 }
@media (hover: none) { .tiles :global(.sortable-handle) { opacity: 0.35 } }
.tiles :global(.sortable-row:is(:hover, :focus-within) .sortable-handle) { opacity: 1 }

.tile:hover { background: #f7b3331c }
.tile { display: grid; gap: 0.1rem; align-content: start; height: 100%; justify-items: center; width: 100%; padding: 1.5rem 0.1rem 0.35rem; border-radius: 8px; text-align: center }
.tile :global(.stone) { width: 3.7rem; filter: drop-shadow(0 2px 2px #4a240040) }
.label { font-size: 0.8rem; font-weight: 600; line-height: 1.2; overflow-wrap: anywhere }
.tile small { font-size: 0.72rem; line-height: 1.2; color: var(--muted-foreground) }
.tile .mark { max-width: 100%; padding: 0.05rem 0.25rem; border-radius: 5px; font-size: 0.68rem; overflow-wrap: anywhere }
.tile .confirmed { background: light-dark(#dcefd6, #24391f); color: light-dark(#1f5420, #b5e3a8); font-weight: 600 }
.tile .borderline { border: 1px dashed var(--brass); color: var(--foreground) }

.tile.on-bench { background: #f7b33330; box-shadow: inset 0 0 0 2px #e99a0b }
.reference.on-bench { border-color: #ffc453; box-shadow: 0 0 0 3px #f7b33380, 0 0 1.4rem #f7b333 }

.ruled-out {
  background: repeating-linear-gradient(135deg, transparent 0 7px, var(--rule) 7px 8px), var(--paper);
  color: var(--muted-foreground);
}
.ruled-out :global(.sortable-row:not(.lifted) .stone) { opacity: 0.55 }
.in-conflict small { color: var(--alarm); font-weight: 600 }

/* On a phone the ladder runs down the page, and each reference sits on the rung between two rows. */
@media (width <= 44rem) {
  .ladder { flex-direction: column; padding-top: 0 }
  .grade, .grade:first-child, .grade:last-child {
    flex: none;
    min-height: 8rem;
    padding-bottom: 0.9rem;
    border: 0;
    border-left: 5px solid var(--tone);
    border-radius: 0;
  }
  .grade h2 { padding-inline: 0.8rem 9rem; text-align: start }
  .divider { width: auto; height: 2px }
  .divider::before { content: none }
  .reference {
    inset: 50% 0.5rem auto auto;
    translate: 0 -50%;
    z-index: 2;
    display: flex;
    align-items: center;
    gap: 0.4rem;
    width: 8.4rem;
    min-height: 2.75rem;
    padding-inline: 0.5rem;
    border-radius: 1.4rem;
  }
  .reference :global(.stone) { flex: none; width: 2.3rem }
}
