.inputs { display: flex; gap: 8px }
input { flex: 1; min-width: 0; height: 46px; font: bold 22px face-poster, sans-serif }
.inputs :global(button) { flex: none; min-width: 46px; height: 46px }

.fields { display: grid; flex: 1; grid-template-columns: minmax(0, 1fr); gap: 6px }
.line-field { display: flex; align-items: center; gap: 6px }
.line-field label { display: block; flex: none; width: 26px; border-radius: 50%; line-height: 26px; text-align: center }
.current label { background: var(--guide); color: #06202b }
.current input { border-color: var(--guide) }

@media (width < 560px) {
  input { font-size: 17px }
  .name { position: absolute; width: 1px; overflow: hidden; clip-path: inset(50%) }
  .inputs { flex-wrap: wrap }
  .fields { flex-basis: 100% }
}
