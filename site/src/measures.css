header { display: flex; align-items: baseline; justify-content: space-between; }

#clock { position: absolute; top: 0.6rem; left: 0.75rem; display: block; margin: 0; line-height: 1.2; pointer-events: none; }
#clock dt { color: var(--muted-foreground); font-size: 0.72rem; font-weight: normal; }
#clock dd { margin: 0; font-size: 1.1rem; font-variant-numeric: tabular-nums; }
