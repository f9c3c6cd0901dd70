@import "stet/look";

@palette { color: #1d5a6b; gray: warm }

:root {
  --font-heading: "Iowan Old Style", "Palatino Linotype", Palatino, Georgia, serif;
  --thick: #ecdcbc;
  --thin: #c4714b;
  --mortar: #6b4a35;
}

.app { display: grid; height: 100dvh; overflow: hidden }
.scene { position: relative; min-width: 0; min-height: 0; overflow: hidden }

#plaza {
  position: absolute;
  inset: 0;
  width: 100%;
  height: 100%;
  cursor: grab;
  touch-action: none;
  user-select: none;
  outline-offset: -3px;
}

/* Stones are drawn on the plaza and in small pictures, with 1,000 units to a side. */
.stone-thick, .stone-thin {
  fill: color-mix(in oklab, var(--stone), var(--tint, var(--stone) 0%));
  stroke: var(--mortar);
  stroke-width: 34;
  stroke-linejoin: bevel;
}

.stone-thick { --stone: var(--thick) }
.stone-thin { --stone: var(--thin) }
.shade-0 { --tint: white 22% }
.shade-1 { --tint: var(--mortar) 12% }
.shade-2 { --tint: white 10% }
.shade-4 { --tint: var(--mortar) 6% }
