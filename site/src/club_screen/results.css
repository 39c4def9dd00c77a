.results :global(tr) { --row-background: var(--sheet) }
.results :global(td) { padding-block: 0.4rem }
