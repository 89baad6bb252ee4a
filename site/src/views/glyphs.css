/* Whatever holds a piece gives it a size with --unit, and may tint it with --alloy. */
.metal {
  display: block;
  width: calc(var(--unit) * var(--width));
  max-width: none;
  height: calc(var(--unit) * 3.5);
  border-radius: calc(var(--unit) * 0.1);
  color: #1d1f24;
  background: linear-gradient(165deg, #fff7, #fff1 40%, #0000 60%, #0003) var(--alloy, #b4b9bf);
  box-shadow: inset 1px 1px 0 #fff9, inset -1px -2px 0 #0007, 0 2px 3px #0008;
  pointer-events: none;
  transition: background-color 0.25s;
}

.metal.space {
  background: linear-gradient(165deg, #fff2, #0004) color-mix(in srgb, var(--alloy, #b4b9bf) 58%, #14161a);
  box-shadow: inset 1px 1px 0 #fff3, inset -1px -2px 0 #0007, 0 1px 2px #0008;
}

.metal rect { fill: #0008 }
.metal text { fill: #fffd; font: 700 19px var(--font-sans); text-anchor: middle }
.shine { color: #fff9 }
.inked { display: block; width: 100%; height: auto }

/* In a contrast theme the tints are too close to tell apart, so a holder may also give its piece
   an --edge, and a --mount to set that off from the metal. */
@media (forced-colors: active) {
  .metal, .metal.space {
    --edge-width: clamp(2.5px, var(--unit) * 0.18, 6px);
    outline: var(--edge-width) var(--edge, none);
    outline-offset: calc(0px - var(--edge-width));
    box-shadow: inset 0 0 0 calc(var(--edge-width) * 1.5) var(--mount, transparent);
  }
}
