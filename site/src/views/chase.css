.chase {
  padding: var(--rim) var(--rim) 0;
  border-radius: 8px;
  outline: none;
  background: linear-gradient(160deg, #4b4f56, #2c2f34 55%, #24262a);
  box-shadow: inset 0 1px 0 #fff4, inset 0 -2px 0 #0009, 0 14px 30px #0009;
}

.line {
  position: relative;
  width: calc(var(--unit) * var(--columns));
  height: calc(var(--unit) * 3.5);
  margin-bottom: var(--leading);
  background: linear-gradient(90deg, #ffffff17 1px, #0000 0) 0 0 / var(--unit) 100% #111215;
  box-shadow: inset 0 3px 8px #000;
}

.line.target { background-color: #2e2012; outline: 2px solid #ffa64088; cursor: pointer }

.set, .preview, .outline, .cursor { position: absolute; top: 0; left: calc(var(--unit) * var(--start)) }
.set { min-width: 0; min-height: 0; padding: 0; cursor: grab; touch-action: none }
.set.lifted { opacity: 0.15 }
.set.stray { --alloy: #e58a7a }
.set.hinted { --alloy: var(--hint) }
.set[aria-pressed="true"] { --alloy: var(--molten) }
.set:focus-visible { z-index: 1 }
.outline { --alloy: var(--hint); opacity: 0.65; pointer-events: none }
.preview { --alloy: var(--molten); opacity: 0.55; pointer-events: none }

/* A piece is hot when it's set, and then cools. */
.set::after { content: ""; position: absolute; inset: 0; background: #ff7a1a; mix-blend-mode: overlay; opacity: 0; animation: cool 1.1s ease-out }

@keyframes cool { from { opacity: 1 } }

/* Heat spreads across a finished headline from left to right. */
.solved { box-shadow: 0 0 60px #ff7a1a66 }
.solved .set { --alloy: #f2bf6b }
.solved .set :global(.metal) { transition: background-color 0.5s calc(var(--start) * 40ms) }

.cursor { z-index: 3; width: 3px; height: 100%; margin-left: -1px; background: #fff; pointer-events: none; animation: blink 1.2s infinite }

@keyframes blink { 50% { opacity: 0.25 } }

.ruler {
  display: grid;
  grid-template-columns: repeat(var(--columns), var(--unit));
  height: var(--foot);
  color: #a4a9b1;
  font: clamp(0.5rem, var(--unit) * 0.52, 0.8rem) / calc(var(--foot) - var(--leading)) var(--font-sans);
  text-align: center;
}

.probed { color: var(--brass); font-weight: 700 }

/* A contrast theme removes backgrounds and shadows, so edges and its own colors stand in for them. */
@media (forced-colors: active) {
  .chase { outline: 2px solid CanvasText; outline-offset: -2px }
  .line { outline: 1px solid CanvasText }
  .line.target { outline: 3px solid Highlight }
  .line::before { content: ""; position: absolute; inset: 0; background: linear-gradient(90deg, GrayText 1px, #0000 0) 0 0 / var(--unit) 100%; forced-color-adjust: none }
  .cursor { width: 5px; margin-left: -2px; outline: 1px solid Canvas; background: CanvasText; animation: none }
  .set.stray { --edge: dashed CanvasText; --mount: Canvas }
  .set.hinted { --edge: solid Highlight; --mount: Canvas }
  .set[aria-pressed="true"], .preview { --edge: double CanvasText; --mount: Canvas }
  .outline { --edge: dotted Highlight; --mount: Canvas }
  .outline, .preview { opacity: 1 }
}
