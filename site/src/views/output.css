.output { --code-max-height: 24rem; }

header { display: flex; flex-wrap: wrap; align-items: center; gap: 0.5rem 1rem; }
header > div:first-child { flex: 1 1 10rem; }

.output :global([role="tabpanel"]) { padding: 0; }
