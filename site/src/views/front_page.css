.printout {
  width: min(54rem, 100vw);
  max-width: none;
  max-height: 100dvh;
  padding: 0.75rem 0.75rem 0;
  border: 0;
  background: none;
  box-shadow: none;
  scrollbar-width: thin;
}

.printout::backdrop { background: #0d0906e6 }

.paper {
  position: relative;
  margin: 0;
  padding: 1rem clamp(1rem, 4vw, 2.2rem) 1.2rem;
  background: radial-gradient(ellipse at 50% 40%, #0000 60%, #a8803a33) var(--paper);
  color: var(--ink);
  font: 0.95rem / 1.3 var(--font-heading);
  animation: roll-off 1.3s ease-out;
}

@keyframes roll-off {
  from { clip-path: inset(0 0 100%) }
  to { clip-path: inset(0) }
}

.paper p { max-width: none; margin: 0; color: inherit }
.nameplate { margin: 0; outline: none; color: inherit; font: small-caps 700 clamp(2rem, 8vw, 3.4rem) / 1.15 var(--font-heading); text-align: center }

.folio {
  display: flex;
  flex-wrap: wrap;
  justify-content: space-between;
  gap: 0 1rem;
  padding: 0.2rem 0;
  border-top: 4px double;
  border-bottom: 1px solid;
  font-size: 0.8rem;
}

/* However many lines it has, the headline takes about the same height. */
.headline { display: grid; gap: 0.55rem; width: min(100%, 6rem * var(--columns) / var(--lines)); margin: 1rem auto 0.7rem }
.deck { padding-bottom: 0.6rem; font-size: 1.3rem; font-style: italic; text-align: center }

.body { display: grid; grid-template-columns: 1fr 2.5fr 1.1fr; gap: 1rem; padding-top: 0.7rem; border-top: 1px solid }
.report { padding-inline: 1rem; border-inline: 1px solid #0005; text-align: justify; hyphens: auto }
.report p + p + p { text-indent: 1.2em }
.byline { padding-bottom: 0.3rem; font-variant: small-caps; font-weight: 700; text-align: left }

figure { margin: 0 }
figcaption { padding-top: 0.3rem; color: inherit; font-size: 0.8rem; font-style: italic }
.engraving { position: relative; display: grid; place-items: center; aspect-ratio: 1; border: 2px solid; font-size: 6rem; line-height: 1 }
.engraving span { filter: grayscale(1) brightness(0.9) contrast(1.7); mix-blend-mode: multiply }
.engraving::after { content: ""; position: absolute; inset: 0; background: repeating-linear-gradient(-30deg, #f3ead377 0 1px, #0002 2px 3px) }

aside { display: grid; align-content: start; gap: 0.7rem; font-size: 0.85rem }
aside b { display: block; letter-spacing: 0.1em; text-transform: uppercase }
.advertisement { padding: 0.5rem; border: 4px double; text-align: center }

.paper .stamp {
  width: fit-content;
  margin: -0.5rem auto 1rem;
  padding: 0 0.4em;
  border: 6px double;
  color: #b8281a;
  font: 700 2.4rem var(--font-sans);
  letter-spacing: 0.1em;
  text-transform: uppercase;
  rotate: -5deg;
  animation: stamp 0.2s 1.3s ease-in backwards;
}

@keyframes stamp { from { opacity: 0; scale: 2.5 } }

.actions { position: sticky; bottom: 0; display: flex; flex-wrap: wrap; justify-content: center; gap: 0.5rem; margin: 0; padding: 0.7rem 0; background: #120d0a }

@media (width < 640px) {
  .folio { justify-content: center }
  .body { grid-template-columns: 1fr 1fr }
  .report { grid-area: 1 / 1 / 2 / 3; padding: 0; border: 0; text-align: left }
}

/* The picture is ink, which a dark contrast theme's page would swallow. */
@media (forced-colors: active) {
  .engraving { background: var(--paper); forced-color-adjust: none }
}

@media print {
  .printout { max-height: none }
  .printout::backdrop { background: white }
  .paper { background: white; animation: none }
  .actions { display: none }

  /* A background prints as solid white, so the hatching would hide the picture. */
  .engraving::after { display: none }
}
