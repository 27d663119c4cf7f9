.topic { display: grid; grid-template-columns: minmax(0, 1fr); gap: 14px; padding: 2px 0 0 }

/* All four tabs stay in view on a phone, where their names can take two lines. */
@media (width < 30rem) {
  .topics { justify-content: space-between; gap: 8px }
  .topics :global([role="tab"]) { flex: 0 1 auto; font-size: 0.8125rem; line-height: 1.2; white-space: normal }
}
