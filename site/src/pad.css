.pad { display: block; width: 100%; border-radius: 12px; background: #4a3426; cursor: crosshair; touch-action: none; user-select: none; -webkit-user-select: none; }
.pad:focus:not(:focus-visible) { outline: none; }
.knob { cursor: grab; }
.held, .held :global(*) { cursor: grabbing; }
.crosshair { stroke: #fff2c2; stroke-dasharray: 2 4; opacity: 0.4; pointer-events: none; }
.axes { fill: #ead9b9; font-size: 11px; letter-spacing: 0.14em; text-transform: uppercase; }

.beacon { fill: none; stroke: #fff2c2; stroke-width: 1; animation: beckon 1.8s ease-out infinite; }

@keyframes beckon {
  to { scale: 2.4; opacity: 0; }
}
