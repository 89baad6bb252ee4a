form { position: relative; display: block; margin: 0 }
.story-number { display: flex; align-items: center; gap: 0.3rem; font: 1rem var(--font-heading); white-space: nowrap }
.printed::after { content: "✓" / ", printed"; color: var(--good) }

/* It keeps its width while it's typed in, so that leaving it moves no button from under the pointer. */
input {
  width: clamp(3.25rem, var(--digits) * 1ch + 1rem, 5rem);
  min-width: 0;
  padding-inline: 0.3rem;
  border-color: var(--brass);
  font: inherit;
  font-variant-numeric: lining-nums;
  text-align: center;
  text-overflow: ellipsis;
}

input[aria-invalid="true"] { border-color: var(--bad) }

p {
  position: absolute;
  z-index: 10;
  top: calc(100% + 0.4rem);
  right: -4rem;
  width: 16rem;
  margin: 0;
  padding: 0.5rem 0.75rem;
  border-radius: var(--radius);
  color: var(--ink);
  background: var(--paper);
  box-shadow: 0 4px 12px #0008;
}
