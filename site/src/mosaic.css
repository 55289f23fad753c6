.shard { cursor: pointer; animation: fire 0.6s ease-out; }
.shard:hover path { fill-opacity: 0.8; }
path { stroke-width: 2.5; pointer-events: all; } /* So the grout belongs to its shard. */
text { fill: #b9a88f; font: italic 20px var(--font-heading); text-anchor: middle; }
ellipse { stroke: #fffaf0; stroke-width: 1.3; }

@keyframes fire {
  from { opacity: 0; }
}
