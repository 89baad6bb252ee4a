.trays {
  --unit: var(--tray-unit);
  padding: var(--rim) var(--rim) var(--foot);
  border-radius: 8px;
  background: repeating-linear-gradient(1deg, #0000 0 5px, #00000012 6px 7px, #0000 8px 13px), linear-gradient(160deg, #8a5a31, #5d3a1e);
  box-shadow: inset 0 1px 0 #fff4, inset 0 -2px 0 #0007, 0 14px 30px #0009;
}

.tray {
  display: flex;
  align-items: center;
  height: calc(var(--line-pitch) - var(--leading));
  margin-bottom: var(--leading);
  padding-right: 4px;
  border-radius: 3px;
  background: #2c1b0e;
  box-shadow: inset 0 3px 8px #000c;
}

.tray-number { flex: none; width: 1.4rem; color: #d3ab78; font: italic 700 0.9rem var(--font-heading); text-align: center }
.loose, .gone { flex: none; min-width: 0; min-height: 0; padding: 0 2px }
.gone, .lifted { opacity: 0.07 }
.loose { background: none; rotate: calc(var(--tilt) * 0.9deg); cursor: grab; touch-action: none; transition: rotate 0.15s, translate 0.15s }
.loose:hover { rotate: 0deg }
.loose.hinted { --alloy: var(--hint) }
.loose[aria-pressed="true"] { --alloy: var(--molten); rotate: 0deg; translate: 0 -3px }

@media (width < 900px) {
  .trays { padding-bottom: calc(var(--rim) - var(--leading)) }
  .tray { flex-wrap: wrap; row-gap: 4px; height: auto; min-height: calc(var(--tray-pitch) - var(--leading)); padding: 2px 0 2px 1.4rem }
  .tray-number { margin-left: -1.4rem }
  .tray :global(.metal text) { font-size: 27px }
  .loose, .gone { display: grid; justify-content: center; min-width: 20px }
}

@media (forced-colors: active) {
  .tray { outline: 1px solid CanvasText }
  .loose.hinted { --edge: solid Highlight; --mount: Canvas }
  .loose[aria-pressed="true"] { --edge: double CanvasText; --mount: Canvas }
}
