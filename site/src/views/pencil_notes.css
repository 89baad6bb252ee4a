/* These lie over the needle, which would otherwise strike the faces out. */
.note, .chosen { position: absolute; z-index: 3; left: calc(var(--unit) * var(--column)); width: var(--unit); pointer-events: none }
.chosen { top: 0; height: 100%; border-radius: 3px; outline: 2px solid var(--pencil); background: #cdbcff2e }

/* Its faces are stacked like a ticket's, and shrink only as far as the line's height demands. */
.note {
  --pitch: min(var(--unit) * 3.5 / var(--faces), var(--unit), 1.75rem);
  top: 50%;
  translate: 0 -50%;
  border-radius: 3px;
  background: #1c1830;
  box-shadow: inset 0 0 0 1px #cdbcff44;
  color: var(--pencil);
  font: italic 600 min(var(--pitch) * 1.1, var(--unit) * 0.9, 1.5rem) / var(--pitch) var(--font-sans);
  text-align: center;
}

/* A clash has a broken edge and a cross, as well as its color. */
.clash { z-index: 4; outline: 2px dashed var(--bad); outline-offset: -1px; background: #4a0f08; color: #fff }

.clash::after {
  content: "✕" / "";
  position: absolute;
  bottom: calc(100% - 0.15em);
  left: calc(50% - 0.6em);
  width: 1.2em;
  border-radius: 50%;
  background: var(--bad);
  color: var(--ink);
  font: 700 clamp(9px, var(--unit) * 0.4, 14px) / 1.2 var(--font-sans);
}

/* Over a note that fills its line, the cross would hide a face of the note above. */
.clash:has(:nth-child(4))::after { bottom: calc(100% - 0.5em); left: -0.6em }

.hinted { z-index: 4; background: var(--hint); color: var(--ink); box-shadow: 0 0 10px 3px var(--hint) }

.face { position: relative; display: block; height: var(--pitch) }
.blank::before { content: ""; position: absolute; inset: 40% calc(50% - 0.35em) 22%; border: 0.13em solid; border-top: 0 }

@media (forced-colors: active) {
  .note, .chosen { forced-color-adjust: none }
  .chosen { outline: 3px solid Highlight; background: none }
  .note { background: Canvas; box-shadow: inset 0 0 0 1px CanvasText; color: CanvasText }
  .clash { outline-color: CanvasText; box-shadow: none }
  .clash::after { background: CanvasText; color: Canvas }
  .hinted { background: linear-gradient(Highlight 0 0) Canvas; box-shadow: 0 0 0 3px Highlight; color: HighlightText }
}

@media print {
  .note, .chosen { display: none }
}
