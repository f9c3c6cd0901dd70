@import "stet/look";

@palette { color: #1d5a6b; gray: warm }

:root {
  --font-heading: "Iowan Old Style", "Palatino Linotype", Palatino, Georgia, serif;
}

/* Neighboring levels are cut from different stone, so that a rise is easy to see. */
:root, .quarry-0 { --thick: #ecdcbc; --thin: #c97a52; --mortar: #7a573f }
.quarry-1 { --thick: #dfe6cd; --thin: #5f9070; --mortar: #24493a }
.quarry-2 { --thick: #dbe4ec; --thin: #6489b3; --mortar: #27405f }
.quarry-3 { --thick: #eedfe2; --thin: #a06c8e; --mortar: #55304c }
.quarry-4 { --thick: #f1e9cd; --thin: #b39a48; --mortar: #574a1e }

.app { display: grid; height: 100dvh; overflow: hidden }
.scene { position: relative; min-width: 0; min-height: 0; overflow: hidden }

#plaza {
  position: absolute;
  inset: 0;
  width: 100%;
  height: 100%;
  cursor: grab;
  touch-action: none;
  user-select: none;
  outline-offset: -3px;
}

/* Stones are drawn on the plaza and in small pictures, with 1,000 units to a side. */
.stone-thick, .stone-thin {
  fill: color-mix(in oklab, var(--stone), var(--tint, var(--stone) 0%));
  stroke: var(--mortar);
  stroke-linejoin: bevel;
}

.stone-thick { --stone: var(--thick) }
.stone-thin { --stone: var(--thin) }
.shade-0 { --tint: white 22% }
.shade-1 { --tint: var(--mortar) 12% }
.shade-2 { --tint: white 10% }
.shade-4 { --tint: var(--mortar) 6% }

/* A plaque is anything that floats over the plaza. */
.plaque {
  position: absolute;
  border-radius: 0.9rem;
  background: var(--background);
  box-shadow: 0 2px 14px #2b1a0f59;
}

.lift {
  inset: auto 0 1rem;
  display: flex;
  align-items: center;
  gap: 0.6rem;
  width: fit-content;
  margin: auto;
  padding: 0.5rem 0.6rem 0.5rem 1rem;
}

.lift p { display: grid; width: 11.5rem; margin: 0; line-height: 1.25 }
.lift strong { font-family: var(--font-heading); font-size: 1.05rem }
.lift small { color: var(--muted-foreground) }
.lift input { width: 9rem }
