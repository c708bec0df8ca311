.trail { margin: 0 }
.sideways, .trail :global(.zoomable-frame) { border-radius: var(--radius); background: var(--muted) }
svg[role=img] { display: block; max-width: 100%; height: auto; margin: 1rem auto 3rem }
.sideways { overflow-x: auto }
.sideways > svg[role=img] { max-width: none; margin-block: 0 }
text { fill: var(--muted-foreground); font-size: 13px }

.ribbon { fill: none; stroke: var(--passed); stroke-opacity: 0.65 }
.ribbon:hover { stroke-opacity: 1 }
.goes-back { stroke-dasharray: 7 3 }

.count {
  fill: var(--foreground);
  stroke: var(--muted);
  stroke-width: 7;
  stroke-linejoin: round;
  paint-order: stroke;
  font-size: 14px;
  font-weight: 700;
  pointer-events: none;
}

.paper { fill: var(--card); stroke: var(--passed) }
.name { fill: var(--foreground); font: 600 14.5px var(--font-heading) }
.part { fill: var(--kind) }
.verdict { fill: var(--returned); font-weight: 700 }

.is-short .paper {
  fill: color-mix(in srgb, var(--unexplained) 7%, var(--card));
  stroke: var(--unexplained);
  stroke-width: 2;
  stroke-dasharray: 6 4;
}

.is-short .verdict { fill: var(--unexplained) }
