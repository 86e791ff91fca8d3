.toolbar { display: flex; flex-wrap: wrap; align-items: center; justify-content: space-between; gap: 8px 16px }
[role=group] { display: flex; flex-wrap: wrap; align-items: center; gap: 6px }
span { margin-right: 2px; font-size: 0.9em }
button[aria-pressed=true] { background: var(--guide); color: #06202b }
