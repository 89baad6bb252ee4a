h2 { margin: 0 }

.clipping {
  display: block;
  padding: 0.7rem 1rem;
  border-radius: 0;
  background: var(--paper);
  color: var(--ink);
  font: italic 0.85rem var(--font-heading);
  text-align: left;
  white-space: normal;
  rotate: -0.6deg;
}

.clipping:nth-child(odd) { rotate: 0.6deg }
.clipping:hover { rotate: 0deg }
.clipping b { display: block; margin-bottom: 0.3rem; padding-bottom: 0.3rem; border-bottom: 1px solid; font: 800 1.15rem / 1.15 var(--font-sans) }
