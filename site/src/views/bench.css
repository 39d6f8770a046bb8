.bench {
  display: grid;
  gap: 0.7rem;
  padding: 1.1rem;
  border: 1px solid #4a351f;
  border-radius: 14px;
  background: radial-gradient(circle at 50% 38%, #553413, var(--velvet) 75%);
  color: #fbeed2;
  outline: none;
}

h2 { font-size: 1.35rem; font-weight: 400; text-align: center; overflow-wrap: anywhere }
h2 b { color: #ffc453 }
.reason { margin-top: -0.3rem; font-size: 0.85rem; color: #dcc7a1; text-align: center }

.light-box {
  display: grid;
  grid-template-columns: 1fr 1fr;
  border-radius: 10px;
  background: radial-gradient(ellipse at 50% 40%, #fffef9 35%, #f8e9c6);
  box-shadow: 0 0 2.2rem #ffc45340;
  color: #2a1c11;
  overflow: hidden;
}

figure { margin: 0; padding-block: 0.9rem 0.6rem; min-width: 0 }
figure :global(.stone) { width: 100%; max-width: 14rem; margin-inline: auto; animation: set-down 300ms ease-out }
/* It isn't dimmed when a round disables it, since the picture is what she judges. */
figure button { display: block; width: 100%; padding: 0; border-radius: 10px; opacity: 1; color: inherit; outline-color: currentColor; outline-offset: -2px }
figure b { display: block; padding: 0.3rem 0.4rem 0; font-size: 1rem; line-height: 1.3; text-align: center; white-space: normal; overflow-wrap: anywhere }
figure button:enabled:hover b { text-decoration: underline }
figcaption { display: grid; margin: 0; padding: 0 0.4rem; font-size: 1rem; line-height: 1.3; color: inherit; text-align: center; overflow-wrap: anywhere }
figcaption small { min-height: 1.2em; font-size: 0.72rem; color: #6b5535 }

@keyframes set-down { from { opacity: 0; translate: 0 -0.6rem } }
@media (prefers-reduced-motion: reduce) { figure :global(.stone) { animation: none } }

.answers { display: grid; grid-template-columns: 1fr 1fr; gap: 0.5rem }
.answers button { height: auto; min-height: 2.4rem; padding: 0.35rem 0.4rem; line-height: 1.2; white-space: normal; overflow-wrap: anywhere }
button:not(.primary, .plain) { border: 1px solid #ffffff30; background: #ffffff0d; color: inherit }
button:not(.primary, .plain):enabled:hover { background: #ffffff22 }
.answers .primary { min-height: 2.9rem }
.answers button:not(.primary) { font-size: 0.82rem }
.primary { background: #f7b333; border-color: transparent; color: #2a1c11; font-weight: 600 }
.primary:hover { background: #ffc95c }

.round { display: flex; align-items: center; justify-content: space-between; gap: 0.5rem; padding-top: 0.6rem; border-top: 1px solid #ffffff1f; font-size: 0.9rem; font-weight: 600 }

.setup { display: flex; align-items: center; gap: 0.6rem; padding: 0.5rem 0.7rem; border: 1px solid #ffc45366; border-radius: 8px; background: #ffc45314; font-size: 0.82rem; overflow-wrap: anywhere }
.setup b { color: #ffc453 }
.setup button { flex: none }

.news { padding-top: 0.6rem; border-top: 1px solid #ffffff1f; font-size: 0.85rem; text-align: center; overflow-wrap: anywhere }
.news:empty { position: absolute; border: 0 }
.latest { color: #c5b08b }
.outcome { font-weight: 600 }

.idle { display: grid; justify-items: center; gap: 0.7rem; padding-block: 1.6rem; text-align: center }
.idle > :global(svg) { width: 2.2rem; height: 2.2rem; color: #ffc453 }
.idle p { font-size: 0.9rem; color: #dcc7a1 }
.unconfirmed { display: grid; justify-items: center; gap: 0.7rem; width: 100%; margin-top: 0.4rem; padding-top: 1rem; border-top: 1px solid #ffffff1f }

kbd { flex: none; min-width: 0; padding: 0 0.3rem; border: 1px solid; background: none; box-shadow: none; color: inherit; font-size: 0.68rem; opacity: 0.65 }
@media (pointer: coarse), (width <= 26rem) { kbd { display: none } }
