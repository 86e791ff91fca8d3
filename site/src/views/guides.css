.grip { cursor: grab; outline: none }
path, rect, ellipse, circle { vector-effect: non-scaling-stroke }

.hatch-ground { fill: rgb(8 20 40 / 0.14) }
.hatch-line { fill: rgb(255 255 255 / 0.3) }
.area { fill: url(#hatch); stroke: #fff; stroke-width: 1.5; stroke-dasharray: 6 4 }
.badge-name { fill: #fff; font-weight: 600; text-anchor: middle; dominant-baseline: central }
.grip:hover .area, .selected .area { stroke: var(--guide); stroke-width: 2; stroke-dasharray: none }

.reach, .casing, .line { fill: none; stroke-linecap: round }
.reach { stroke: transparent; stroke-width: 22 }
.casing { stroke: rgb(0 0 0 / 0.55); stroke-width: 4.5 }
.line { stroke: var(--guide); stroke-width: 2 }
.grip:hover .line, .selected .line { stroke: #fff; stroke-width: 3 }

/* The stage shrinks with the window, and --knob-scale makes up for that. */
.knob { scale: var(--knob-scale) }
.halo { fill: transparent }
.point, .corner { fill: #fff; stroke: #06202b; stroke-width: 2 }
.midpoint { fill: #06202b; stroke: var(--guide); stroke-width: 1 }
.plus { stroke: var(--guide); stroke-width: 1.5 }
.selected .point { fill: var(--guide) }
.grip:hover .halo, .selected .halo { fill: rgb(255 255 255 / 0.4) }

.covered { visibility: hidden }
.dashes { fill: none; stroke: #fff; stroke-width: 1.5; stroke-dasharray: 3 5 }
.other-path:hover .dashes { stroke-dasharray: none }
.idle-point { fill: #06202b; stroke: #fff; stroke-width: 1 }
.line-number { fill: #fff; font-size: 15px; font-weight: 600; text-anchor: middle; dominant-baseline: central }
