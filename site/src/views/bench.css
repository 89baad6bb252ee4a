/* Everything is measured in the width of one column, which is as large as the window allows. */
.bench {
  --across: calc((100vw - 12rem) / (var(--columns) * 1.7));
  --down: calc((100svh - 18rem) / (var(--lines) * 4.25));
  --frame-unit: min(var(--across), max(var(--down), 20px), 46px);
  --unit: var(--frame-unit);
  --tray-unit: calc(var(--frame-unit) * 0.7);
  --rim: 12px;
  --leading: 4px;
  --foot: 22px;
  --picker-height: 44px;
  --picker-gap: 12px;
  --line-pitch: calc(var(--frame-unit) * 3.5 + var(--leading));
  display: flex;
  align-items: end;
  justify-content: center;
  gap: 1rem;
  user-select: none;
  -webkit-user-select: none;
}

.carried {
  --alloy: var(--molten);
  position: fixed;
  z-index: 5;
  translate: calc(var(--grip) * var(--unit) - 50%) -50%;
  rotate: -2deg;
  filter: drop-shadow(0 0 14px #ff6a00aa) drop-shadow(0 10px 8px #000a);
  pointer-events: none;
}

@media (width < 900px) {
  .bench {
    --frame-unit: min((100vw - 2rem) / var(--columns), 28px);
    --tray-unit: calc(var(--frame-unit) * 0.72);
    --rim: 6px;
    --foot: 18px;
    display: grid;
    grid-template-columns: min-content;
    gap: 0.6rem;
  }
}
