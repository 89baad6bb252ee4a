/* Everything is measured in the width of one column, which is as large as the window allows. */
.bench {
  --across: calc((100vw - 12rem) / (var(--columns) * 1.7));
  --down: calc((100svh - 18rem) / (var(--lines) * 4.25));
  --frame-unit: min(var(--across), max(var(--down), 20px), 46px);
  --unit: var(--frame-unit);
  --tray-unit: calc(var(--frame-unit) * 0.7);
  --rim: 12px;
  --leading: 4px;
  --foot: 22px;
  --picker-height: 44px;
  --picker-gap: 12px;
  --line-pitch: calc(var(--frame-unit) * 3.5 + var(--leading));
  display: flex;
  align-items: end;
  justify-content: center;
  gap: 1rem;
  user-select: none;
  -webkit-user-select: none;
}

.pencilling :global(.line), .pencilling :global(.set) { cursor: crosshair }

/* The trays alone set the width, so that the frame stays still as the pencil moves. */
.case :global(.picker) { contain: inline-size }

.carried {
  --alloy: var(--molten);
  position: fixed;
  z-index: 5;
  translate: calc(var(--grip) * var(--unit) - 50%) -50%;
  rotate: -2deg;
  filter: drop-shadow(0 0 14px #ff6a00aa) drop-shadow(0 10px 8px #000a);
  pointer-events: none;
}

@media (width < 900px) {
  .bench {
    --frame-unit: min((100vw - 2rem) / var(--columns), 28px);
    --rim: 6px;
    --leading: 2px;
    --foot: 16px;
    --picker-height: 36px;
    --picker-gap: 4px;

    /* The trays get the height that's left by the frame, the tickets and the rest of the page. */
    --ticket-pitch: calc(clamp(0.78rem, var(--frame-unit) * 0.68, 1.25rem) * 1.1);
    --spare: calc(100svh - 16.5rem - var(--lines) * (var(--line-pitch) + var(--ticket-pitch)));
    --case-height: clamp(var(--lines) * 40px, var(--spare), var(--lines) * (var(--frame-unit) * 2.52 + 10px));
    --picker-room: 0px;
    --tray-pitch: calc((var(--case-height) - var(--picker-room)) / var(--lines));
    --tray-unit: min((var(--tray-pitch) - var(--leading) - 4px) / 3.5, var(--frame-unit) * 0.72);
    display: grid;
    grid-template-columns: min-content;
    gap: 4px;
  }

  /* The trays give up the room for the pencil's faces, so that nothing else moves. */
  .pencilling { --picker-room: calc(var(--picker-height) + var(--picker-gap)) }
}
