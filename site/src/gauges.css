.gold { color: #fbc84f; }
.rose { color: #f0568a; }
.blue { color: #4f8df0; }
.fuel { color: #b9c4dd; }
.clockwise { color: #61ffc4; }
.counterclockwise { color: white; }

.bar {
  display: flex;
  gap: 2px;
  height: 0.5rem;
  margin-bottom: 0.6rem;
  overflow: hidden;
  border-radius: 1rem;
  background: #ffffff14;
}

.bar span { background: currentColor; }

dt b { text-transform: capitalize; }
.total { padding-top: 0.3rem; border-top: 1px solid var(--border); }

#chart svg { display: block; width: 100%; margin-bottom: 0.5rem; overflow: visible; }
line { stroke: var(--border); }
text { fill: var(--muted-foreground); font-size: 12.5px; }
.count { text-anchor: end; dominant-baseline: central; }
.time { text-anchor: middle; }
polyline { fill: none; stroke: currentColor; stroke-width: 1.6; stroke-linejoin: round; }
