.letter-box { fill: none; stroke: rgb(255 255 255 / 0.6); vector-effect: non-scaling-stroke }
.opened { stroke: var(--good); stroke-width: 2 }

.ghost-letters {
  text-anchor: middle;
  fill: #ffd5d8;
  stroke: #5c1a24;
  stroke-width: 4;
  stroke-linejoin: round;
  paint-order: stroke;
}

.has-room .ghost-letters { fill: rgb(255 255 255 / 0.45); stroke: rgb(0 0 0 / 0.35) }

polygon, text { pointer-events: none }
