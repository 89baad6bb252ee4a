.help { width: min(38rem, 100vw - 1rem) }
h2 { margin: 0; outline: none; color: var(--molten); font-size: 1.5rem }
ul { display: grid; gap: 0.3rem; margin: 0; padding-left: 1.2rem }

figure { display: flex; flex-wrap: wrap; align-items: center; justify-content: center; gap: 1rem 1.5rem; margin: 0; padding: 1rem; border-radius: 8px; background: #0006 }
figcaption { flex: 1 1 14rem; color: inherit; font: 1.05rem / 1.4 var(--font-heading) }

.sample { --unit: 18px; --rim: 0px; --line-pitch: 66px }
.sample-line { display: flex; height: var(--line-pitch) }
