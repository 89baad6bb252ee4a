.picker { display: flex; flex-wrap: nowrap; align-items: center; gap: 4px; min-width: 0; margin: 0 0 var(--picker-gap); padding: 0; border: 0 }
.place { flex: none; width: 4.4rem; color: var(--pencil); font: italic 0.85rem / 1.1 var(--font-heading); white-space: nowrap }

.offer {
  display: flex;
  flex: 0 1 3.6rem;
  align-items: center;
  justify-content: center;
  gap: 0.3rem;
  height: var(--picker-height);
  margin: 0;
  border: 1px solid var(--pencil);
  border-radius: var(--radius);
  color: var(--pencil);
  font: italic 600 1.2rem / 1 var(--font-sans);
  cursor: pointer;
}

.offer:has(:checked) { background: #cdbcff40 }
.offer input { flex: none; width: 1.1rem; height: 1.1rem; margin: 0 }
.blank { width: 0.7em; height: 0.35em; margin-top: 0.4em; border: 0.12em solid; border-top: 0 }

@media print {
  .picker { display: none }
}
