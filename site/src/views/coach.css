/* It keeps its height as the words change, so that the frame stays still under the pointer. */
.coach {
  align-content: center;
  max-width: 58rem;
  min-height: 4.2rem;
  margin: 0 auto;
  font: 1.1rem / 1.35 var(--font-heading);
  text-align: center;
  text-wrap: balance;
}

.hint { color: var(--hint) }

@media (width < 900px) {
  .coach { min-height: 5.4rem; font-size: 0.95rem }
}

@media (width < 600px) {
  .coach { min-height: 3.6rem; font-size: 0.875rem; line-height: 1.15 }
}
