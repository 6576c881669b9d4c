.crate, .drum, .tub { stroke: #161c24; stroke-width: 1.5; stroke-linejoin: round }
.crate { fill: #c99a5b }
.drum { fill: #7fb069 }
.tub { fill: #c8452f }
.straps { stroke: #7a5629; stroke-width: 1.5 }
.wheel { fill: #232a33; stroke: #c3ccd4; stroke-width: 2 }
.spokes { stroke: #c3ccd4; stroke-width: 1.4 }
text { font: 700 12px system-ui, sans-serif; fill: #fff4e2; text-anchor: middle }

.marker {
  position: absolute;
  bottom: 3%;
  display: flex;
  align-items: center;
  padding: 2px 8px 6px;
  border: 1px solid #ffb23888;
  border-radius: 10px;
  background: #10151dd9;
  color: #ffb238;
  pointer-events: none;
}

.marker.left { left: 6px }
.marker.right { right: 6px; flex-direction: row-reverse }

/* It shrinks with a small hall, so that it stays under the lowest bank and hides no robots. */
.likeness { width: min(62px, 15cqh) }
