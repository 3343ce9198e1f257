button { background: #ffffff0a; border-color: #ffffff1c; }
button:hover { background: #ffffff18; }
button[aria-pressed="true"] { color: #fbd77f; background: #fbc84f1f; border-color: #fbc84f; }

.tools { display: grid; grid-template-columns: repeat(3, minmax(0, 1fr)); gap: 0.4rem; }
.tools button { flex-direction: column; gap: 0.3rem; height: 3.5rem; padding: 0; font-size: 0.8rem; }
.tools :global(svg) { width: 1.3rem; height: 1.3rem; }

.speeds { display: flex; gap: 0.4rem; }
.speeds button { flex: auto; padding-inline: 0.4rem; }

.settings label { display: flex; align-items: center; justify-content: space-between; gap: 1rem; margin-top: 0.6rem; }
.settings [type="range"] { flex: 1; min-width: 0; }

.stirring { display: grid; grid-template-columns: minmax(0, 1fr) auto; gap: 0.75rem; margin-top: 0.6rem; }
.stirring label { margin-top: 0; }

.recipes { display: grid; grid-template-columns: 1fr 1fr; gap: 0.4rem; }
