@import "stet/look";

@palette { color: #f2b632 }

:root {
  --font-heading: "Iowan Old Style", "Palatino Linotype", Palatino, Georgia, serif;
  --night: #14101c;
}

body { background: var(--night); }

main {
  display: grid;
  grid-template-columns: minmax(0, 1fr) 25rem;
  height: 100dvh;
}

.stage { position: relative; }
.stage canvas { position: absolute; inset: 0; width: 100%; height: 100%; }
.stage canvas.driving { cursor: crosshair; touch-action: none; }
