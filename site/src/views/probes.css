.probes {
  display: grid;
  grid-template-columns: repeat(var(--columns), var(--unit));
  margin: 0;
  padding: 0 var(--rim) 0.5rem;
  list-style: none;
}

.probe { --wire: var(--brass); position: relative; grid-area: 1 / calc(var(--column) + 1); margin: 0 }
.probe.met { --wire: var(--good); --stock: #cfe6c4 }
.probe.broken { --wire: var(--bad); --stock: #ffb9ac }

/* The needle runs from the ticket to the ruler, over the type. */
.probe::after {
  content: "";
  position: absolute;
  z-index: 2;
  top: 100%;
  left: calc(50% - 1px);
  width: 2px;
  opacity: 0.8;
  height: calc(0.5rem + var(--rim) + var(--lines) * var(--line-pitch));
  background: var(--wire);
  box-shadow: 1px 0 2px #0009;
  pointer-events: none;
  transition: background-color 0.25s, opacity 0.25s;
}

.probe.met::after { opacity: 0.4 }

.ticket {
  --size: clamp(0.78rem, var(--unit) * 0.68, 1.25rem);
  display: grid;
  margin: 0 1px;
  padding: 0.25em 0 0.6em;
  border-radius: 3px 3px 0 0;
  clip-path: polygon(0 0, 100% 0, 100% calc(100% - 0.5em), 50% 100%, 0 calc(100% - 0.5em));
  background: var(--stock, var(--paper));
  color: var(--ink);
  font: 700 var(--size) / 1.2 var(--font-sans);
  text-align: center;
  transition: background-color 0.25s;
}

/* A sign above the ticket says the same as its color. */
.probe::before { position: absolute; inset: auto 0 100%; color: var(--wire); font: 700 0.8rem / 1.2 var(--font-sans); text-align: center }
.probe.met::before { content: "✓" / "" }
.probe.broken::before { content: "✕" / "" }

.mark { position: relative; height: 1.2em }
.mark.found { color: #0007 }
.mark.blank::before { content: ""; position: absolute; inset: 0.55em calc(50% - 0.33em) 0.27em; border: 0.12em solid; border-top: 0 }
.mark.found::after { content: ""; position: absolute; inset: 48% 12% auto; border-top: 1.5px solid #000a; rotate: -24deg }
.mark.sought { background: var(--molten) }

@media (width < 900px) {
  .ticket { line-height: 1.1 }
  .mark { height: 1.1em }
}

/* Like the notes themselves, their underlines never go on paper. */
@media screen {
  .mark.noted::after { content: ""; position: absolute; inset: auto 6% 0; border-top: max(2px, 0.14em) solid #5b34d6 }
}

/* A satisfied ticket is filled in, and a wrong one has a broken edge. */
@media (forced-colors: active) {
  .probe { forced-color-adjust: none }
  .probe, .probe.met, .probe.broken { --wire: CanvasText; --stock: Canvas; --ink: CanvasText }
  .probe.met { --stock: CanvasText; --ink: Canvas }
  .probe::after, .probe.met::after { left: calc(50% - 1.5px); width: 3px; opacity: 1; background: LinkText; box-shadow: 0 0 0 1px Canvas }
  .ticket { clip-path: none; outline: 1px solid CanvasText; outline-offset: -1px }
  .broken .ticket { outline: 3px dashed CanvasText; outline-offset: -2px }
  .mark.found { color: inherit }
  .mark.found::after, .mark.noted::after { border-top: 2px solid }
  .mark.sought { background: Highlight; color: HighlightText }
}
