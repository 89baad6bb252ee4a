.toolbar { display: flex; flex-wrap: wrap; justify-content: center; gap: 0.5rem }
button { min-height: 2.6rem }
[aria-pressed="true"] { background: var(--pencil); color: var(--ink) }
.hint { min-width: 7rem }
.ready { box-shadow: 0 0 22px 2px #ff8a2099; animation: beckon 0.9s ease-in-out infinite alternate }

@keyframes beckon { to { transform: scale(1.06) } }

/* A phone only has room for these buttons' icons, but a screen reader still needs their words. */
@media (width < 760px) {
  .toolbar { flex-wrap: nowrap; gap: 0.25rem }
  .ghost { flex: 0 1 2.6rem; min-width: 2rem; padding: 0 }
  .hint, .primary { align-items: center; padding: 0 0.5rem; font-size: 0.9rem }
  .ghost span { position: absolute; width: 1px; overflow: hidden; clip-path: inset(50%) }
}

/* These two keep their words and give up their icons, so that the others stay wide enough to tap. */
@media (width < 440px) {
  .hint { min-width: 5.5rem }
  .hint :global(svg), .primary :global(svg) { display: none }
}

@media (forced-colors: active) {
  .toolbar [aria-pressed="true"] { background: Highlight; color: HighlightText; forced-color-adjust: none }
}
