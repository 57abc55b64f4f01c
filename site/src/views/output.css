.output { --code-max-height: 24rem; }

header { display: flex; flex-wrap: wrap; align-items: center; gap: 0.5rem 1rem; }
header > div:first-child { flex: 1 1 10rem; }

.output :global([role="tabpanel"]) { padding: 0; }

/* The meaning takes what's left, and wraps, so the table never scrolls sideways. */
.output :global(table) { min-width: 0; }
.output :global(td.wrap) { overflow-wrap: anywhere; }

@media (max-width: 600px) {
  .output :global(table) { font-size: 13px; }
  .output :global(:is(th, td)) { padding-inline: 0 0.5rem; }
  .output :global(th), .output :global(th *) { white-space: normal; }
  .output :global(th:nth-child(1)) { width: 58px; }
  .output :global(th:nth-child(2)) { width: 92px; }
  .output :global(th:nth-child(3)) { width: 84px; }
}
