.crank { flex: none; width: 6.25rem; height: 6.25rem; border-radius: 50%; cursor: grab; touch-action: none; }
.crank:active { cursor: grabbing; }

.wheel { fill: #3a3a3a; stroke: var(--pewter); stroke-width: 3; }
.hole { fill: var(--soot); }
.arm { stroke: var(--silver); stroke-width: 8; stroke-linecap: round; }
.knob { fill: var(--silver); stroke: var(--soot); stroke-width: 3; }

@media (min-width: 34rem) and (max-height: 30rem) {
  .crank { grid-row: span 2; width: 5rem; height: 5rem; }
}
