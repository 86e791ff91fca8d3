.fallbacks { display: contents }
p { display: flex; gap: 8px; margin: 0; color: var(--doubtful) }
p :global(svg) { flex: none; margin-top: 0.2em }
