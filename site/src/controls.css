button { background: #ffffff0a; border-color: #ffffff1c; }
button:hover { background: #ffffff18; }
button[aria-pressed="true"] { color: #fbd77f; background: #fbc84f1f; border-color: #fbc84f; }

.tools { display: grid; grid-template-columns: repeat(4, minmax(0, 1fr)); gap: 0.4rem; }
.tools button { flex-direction: column; gap: 0.3rem; height: 3.9rem; padding: 0; font-size: 0.8rem; }
.tools :global(svg) { width: 1.3rem; height: 1.3rem; }

.recipes { display: grid; grid-template-columns: 1fr 1fr; gap: 0.4rem; }
