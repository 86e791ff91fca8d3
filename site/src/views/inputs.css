.inputs { display: flex; gap: 8px }
input { flex: 1; min-width: 0; height: 46px; font: bold 22px face-poster, sans-serif }
.inputs :global(button) { flex: none; min-width: 46px; height: 46px }

@media (width < 560px) {
  input { font-size: 17px }
  .name { position: absolute; width: 1px; overflow: hidden; clip-path: inset(50%) }
}
