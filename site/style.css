@import "stet/look";

@palette { color: #f08a2c; gray: warm }

:root {
  --font-heading: Georgia, "Times New Roman", "Liberation Serif", serif;
  --radius: 6px;
  --paper: #f3ead3;
  --ink: #1e1a16;
  --brass: #e6b85c;
  --molten: #ffa640;
  --hint: #8fd3f4;
  --pencil: #cdbcff;
  --good: #7fd08a;
  --bad: #ff6a55;
}

.shop {
  display: flex;
  flex-direction: column;
  min-height: 100svh;
  color: #eee4d2;
  background: radial-gradient(ellipse 75% 65% at 50% 38%, #3b2e23, #17120e) #17120e;
}

.shop > main { display: grid; flex: 1; align-content: center; padding: 1rem 0.5rem }
.shop [role="tabpanel"] { padding: 0 }

/* A link that couldn't be copied has no spaces to break at. */
.toast { overflow-wrap: anywhere }

/* At the bottom, a toast would cover Print on a laptop. */
@media (width >= 900px) {
  .toasts { --toasts-inset: 4rem 1rem auto auto }
}

@media (width < 900px) {
  .shop > main { padding-bottom: 0.25rem }

  /* At the bottom, "Copied" would cover the hint. */
  .toasts:has([data-kind="success"]) { --toasts-inset: 0.25rem 1rem auto auto }
}

@media (prefers-reduced-motion: reduce) {
  *, ::before, ::after { animation: none !important; transition: none !important }
}

/* Only the front page goes on real paper. */
@media print {
  .shop:has(.printout) { background: none }
  .shop:has(.printout) > :not(.printout) { display: none }
}
