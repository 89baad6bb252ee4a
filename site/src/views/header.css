header {
  display: grid;
  grid-template-columns: 1fr auto 1fr;
  align-items: center;
  gap: 0 0.5rem;
  padding: 0 clamp(0.5rem, 2.5vw, 2rem);
  border-bottom: 1px solid #ffffff14;
  background: #0004;
}

h1 { max-width: 16rem; margin: 0; color: var(--molten); filter: drop-shadow(0 0 9px #ff5a0099) }
.tools { display: flex; align-items: center; justify-content: end }

.editions :global([role="tablist"]) { justify-content: center; gap: 0; margin: 0; border: 0; box-shadow: none }
.editions :global([role="tab"]) { display: block; height: auto; padding: 0.55rem clamp(0.5rem, 2.4vw, 1.2rem); line-height: 1.2 }
.editions b { display: block; font: 700 1rem var(--font-heading) }
.editions small { font-size: 0.72rem }

@media (width < 900px) {
  header { grid-template-columns: 1fr auto; padding-top: 2px }
  .editions { grid-area: 2 / 1 / 3 / 3; min-width: 0 }
  .editions :global([role="tab"]) { min-height: 0; padding-block: 0.15rem }
  .tools button { width: 2rem; min-width: 0; padding: 0 }

  /* The look makes these taller on a touch screen, where the bench needs the room. */
  .tools button, .tools :global(input) { height: 2.25rem; min-height: 0; padding-block: 0 }
}
