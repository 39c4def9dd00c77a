#bottom-bar { position: sticky; bottom: 0; background: var(--sheet) }
