.previews { display: flex; flex-wrap: wrap; justify-content: space-between; gap: 12px 8px }
figure { margin: 0; width: 168px }
figure :global(canvas) { display: block; max-width: 100%; border-radius: 6px; background: #26222e }
figcaption { display: grid; margin-top: 4px; font-size: 0.9em; font-variant-numeric: tabular-nums }

.preview-feed { width: 360px }
.preview-feed figcaption { display: flex; justify-content: space-between }
.preview-tiny { align-self: end }

.grade-clear { color: var(--good) }
.grade-strained { color: var(--doubtful) }
.grade-mush { color: var(--bad) }

.advice { display: flex; gap: 8px; margin: 0; color: var(--doubtful) }
.advice :global(svg) { flex: none; margin-top: 0.2em }
