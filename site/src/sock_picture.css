.sock { display: block; width: 100%; height: auto; user-select: none; filter: drop-shadow(0 6px 10px #3a2a1030) }
.wool { fill: light-dark(#ecdfc3, #d8c8a6) }
.trim { fill: #d9a441 }

.hole { fill: #2e2622 }
.frayed { fill: none; stroke: #b9a57c; stroke-width: 16; stroke-dasharray: 5 6 3 8 }
.guide { stroke: #fff3; stroke-width: 2; stroke-dasharray: 2 8; stroke-linecap: round }

text { text-anchor: middle; dominant-baseline: central; font-weight: 700 }
.lane-number { fill: color-mix(in oklab, var(--yarn), black 15%); font-size: 20px }
.letter { fill: white; font-size: 30px }

.strand { fill: color-mix(in oklab, var(--yarn), black 12%) }
.hump { fill: color-mix(in oklab, var(--yarn), white 6%) }
.shadow { fill: #0004 }

.choice { fill: transparent; stroke-width: 4; cursor: pointer }
.choice:hover { fill: #fff2 }
.choice.chosen { fill: #ffd76a22; stroke: #f5b921; cursor: default }

@media (prefers-reduced-motion: no-preference) {
  .yarn { animation: pull-through 0.5s ease-out }
  .top-stitch { animation: surface 0.3s 0.4s backwards }
}

@keyframes pull-through { from { transform: scaleX(0) } }
@keyframes surface { from { opacity: 0 } }
