.marker { color: #4fa9c0; }
.marker.chosen { color: #bdf4ff; }
.marker line { stroke: currentColor; stroke-width: 0.08; stroke-dasharray: 0.3 0.3; }
.marker circle { fill: currentColor; stroke: #04141f; stroke-width: 0.15; }

.marker text {
  fill: #04141f;
  font-size: 1.1px;
  font-weight: 700;
  text-anchor: middle;
  dominant-baseline: central;
}

.falling { fill: #d9f8ff; }
