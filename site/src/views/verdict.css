p { display: flex; gap: 8px; margin: 0; overflow-wrap: anywhere }
p :global(svg) { flex: none; margin-top: 0.2em }
.fits :global(svg), .fits strong { color: var(--good) }
.problem :global(svg), .problem strong { color: var(--bad) }
mark { padding: 0 4px; border-radius: 3px; background: #5c1a24; color: #fff }
