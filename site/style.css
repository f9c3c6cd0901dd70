@import "stet/look";

@palette { color: #1d5a6b; gray: warm }

:root {
  --font-heading: "Iowan Old Style", "Palatino Linotype", Palatino, Georgia, serif;
  --ink: #17222b;
  --difference: #5b4590;
  --first-difference: #e11d48;
}

/* Neighboring levels are cut from different stone, so that a rise is easy to see. */
:root, .quarry-0 { --thick: #ecdcbc; --thin: #c97a52; --mortar: #7a573f }
.quarry-1 { --thick: #dfe6cd; --thin: #5f9070; --mortar: #24493a }
.quarry-2 { --thick: #dbe4ec; --thin: #6489b3; --mortar: #27405f }
.quarry-3 { --thick: #eedfe2; --thin: #a06c8e; --mortar: #55304c }
.quarry-4 { --thick: #f1e9cd; --thin: #b39a48; --mortar: #574a1e }

.app { display: grid; grid-template-columns: 368px 1fr; height: 100dvh; overflow: hidden }
.scene { position: relative; min-width: 0; min-height: 0; overflow: hidden }

#plaza {
  position: absolute;
  inset: 0;
  width: 100%;
  height: 100%;
  cursor: grab;
  touch-action: none;
  user-select: none;
  outline-offset: -3px;
}

/* Stones are drawn on the plaza and in small pictures, with 1,000 units to a side. */
.stone-thick, .stone-thin {
  fill: color-mix(in oklab, var(--stone), var(--tint, var(--stone) 0%));
  stroke: var(--mortar);
  stroke-linejoin: bevel;
}

.stone-thick { --stone: var(--thick) }
.stone-thin { --stone: var(--thin) }
.shade-0 { --tint: white 22% }
.shade-1 { --tint: var(--mortar) 12% }
.shade-2 { --tint: white 10% }
.shade-4 { --tint: var(--mortar) 6% }

.original { --thick: #2f8fa6; --thin: #12505f; --mortar: #d8f3f7; stroke-width: 36 }
.twin { --thick: #ffc531; --thin: #d98600; --mortar: #5c3500; stroke-width: 36 }
.sighted, .found { --thick: #6fb7e0; --thin: #1f4f93; --mortar: #f2f8ff; stroke-width: 36 }
.addressed { --thick: #e11d48; --thin: #e11d48 }
.lane-0 { --lane: #2f8fa6 }
.lane-1 { --lane: #ffc531 }
.lanes path { fill: var(--lane); stroke: var(--ink); stroke-width: 34; stroke-linejoin: bevel }
.ring { fill: #ffffff66; stroke: #1f4f93; stroke-width: 6 }
.portrait { flex: none; width: 3rem; height: 3rem; stroke-width: 40 }

/* These lines are as wide from any height. */
.rim, .trail { vector-effect: non-scaling-stroke; stroke-linecap: round; stroke-linejoin: round }
.rim { fill: none; stroke: var(--ink); stroke-width: 3 }
.trail { fill: #2f8fa655; stroke: var(--ink); stroke-width: 3; stroke-dasharray: 2 7 }
.route { stroke: var(--ink); stroke-width: 4; stroke-linecap: round; stroke-dasharray: 0 10 }
.veil { fill: #f4efe6; fill-opacity: 0.55; fill-rule: evenodd }
.differences { fill: var(--difference); stroke: #e6dcf5; stroke-width: 40; stroke-linejoin: bevel }
.likeness { fill: none; stroke: var(--ink); stroke-width: 2.5 }
.first-difference { fill: var(--first-difference); stroke: white; stroke-width: 3 }
.compared path { fill: none; vector-effect: non-scaling-stroke; stroke-linejoin: round }
.compared .under { stroke: var(--ink); stroke-width: 8 }
.compared .over { stroke: #7dffb0; stroke-width: 4 }
.sheer { fill-opacity: 0.35; stroke-opacity: 0.5 }
.tracing { opacity: 0.85 }
#plaza:focus:not(:focus-visible) { outline: none }
.sight { fill: var(--ink); stroke: white; stroke-width: 2 }
.app:not(:has(#plaza:focus-visible)) :is(.sight, #keys) { display: none }
#keys { display: block }
#plaza.outlining { cursor: crosshair }

/* A plaque is anything that floats over the plaza. */
.plaque {
  position: absolute;
  border-radius: 0.9rem;
  background: var(--background);
  box-shadow: 0 2px 14px #2b1a0f59;
}

.zoom-controls {
  inset: auto 0 1rem;
  display: flex;
  align-items: center;
  gap: 0.6rem;
  width: fit-content;
  max-width: 100%;
  margin: auto;
  padding: 0.5rem 0.6rem 0.5rem 1rem;
}

.zoom-controls p { display: grid; flex: none; width: 11.5rem; margin: 0; line-height: 1.25 }
.zoom-controls strong { font-family: var(--font-heading); font-size: 1.05rem }
.zoom-controls small { color: var(--muted-foreground) }
.zoom-controls input { width: 9rem; min-width: 0 }

/* What floats over each half of a split picture. The twin's shadow divides them. */
.half { position: absolute; pointer-events: none }
.half-twin { box-shadow: 0 0 0 3px var(--ink) }
.half .sign { pointer-events: auto }
.label { inset: 6px auto auto 6px; display: flex; flex-wrap: wrap; align-items: center; max-width: calc(100% - 12px) }
.label strong { padding-inline: 0.25rem 0.6rem; font-family: var(--font-heading) }
.compass { width: 52px; height: 52px; fill: currentColor; font-size: 12px; font-weight: 700 }
.compass line { stroke: currentColor; stroke-width: 1.5; stroke-linecap: round }
.compass text { text-anchor: middle; dominant-baseline: central }
.compass .north { color: light-dark(#a9552c, #e69a72) }

.hint { inset: 1rem 0 auto; width: fit-content; margin: auto; padding: 0.6rem 1.1rem; pointer-events: none }
.toasts { --toasts-inset: 1rem 1rem auto auto }

/* The guide is the column beside the plaza, and its leaf is the part that scrolls. */
.guide {
  z-index: 1;
  display: flex;
  flex-direction: column;
  min-width: 0;
  min-height: 0;
  background: var(--background);
  box-shadow: 0 0 18px #2b1a0f66;
}

.guide h1 { margin: 0; padding: 1.25rem 1.25rem 0.6rem; font-size: 1.9rem; line-height: 1.05 }
.guide h1 em { display: block; color: light-dark(#a9552c, #e69a72); font-weight: 400 }
.guide h2 { font-family: var(--font-heading); font-size: 1.3rem }
.guide [role="tablist"] { flex: none; margin: 0; padding: 0 1.25rem }
.guide small, .guide > footer { color: var(--muted-foreground) }
.guide > footer { padding: 0.7rem 1.25rem; border-top: 1px solid var(--border); font-size: 0.8rem }

.leaf { display: grid; flex: 1; align-content: start; gap: 0.8rem; padding: 1rem 1.25rem; overflow-y: auto; container-type: size }
.leaf :is(h2, h3, p, ol, ul, dl) { margin: 0 }
.leaf .stack { --gap: 0.6rem }
.leaf form { gap: 0.4rem; margin-top: 0.6rem }
.lines { display: grid; flex: 1; line-height: 1.3; text-align: start }
.extent { flex: none; max-width: 4.5rem; font-size: 0.85rem; text-align: end }
.legend { display: flex; flex-wrap: wrap; gap: 0.2rem 1rem; padding: 0; list-style: none; font-size: 0.85rem }
.legend li { display: flex; align-items: center; gap: 0.45rem; margin: 0 }
.legend li::before { content: ""; width: 0.8rem; height: 0.8rem }
.key-first::before { border-radius: 50%; background: var(--first-difference) }
.key-lane::before { background: var(--lane); transform: skewX(-18deg) }
.key-difference::before { background: var(--difference); transform: skewX(-18deg) }
#comparison { display: grid; grid-template-columns: auto 1fr; align-items: center; gap: 0.4rem 0.6rem }
#refusal { line-height: 1.2 }
#pair { grid-column: 1 / -1; box-sizing: content-box; min-height: 2lh; align-content: center; padding: 0.4rem 0.6rem; border-radius: 0.6rem; background: var(--muted) }

/* The album's message stays over its cards only if the leaf has room for both. */
@container (height >= 8rem) {
  #sighting { position: sticky; top: -1rem; min-height: 3lh; align-content: center; background: var(--background) }
}

.cards { display: grid; grid-template-columns: repeat(auto-fill, minmax(4.4rem, 1fr)); gap: 0.4rem }
.cards button { display: grid; justify-items: center; gap: 0; padding: 0.3rem; border: 1px solid var(--border); border-radius: 0.6rem; font-size: 0.8rem }
.cards button:hover { border-color: var(--primary) }
.cards .portrait { width: 100%; height: auto; aspect-ratio: 1 }
.cards .found { background: #6fb7e024; font-weight: 600 }

.cards button:not(.found) {
  --thick: light-dark(#dedad3, #45413d);
  --thin: light-dark(#b3ada3, #78716c);
  --mortar: var(--background);
  border-style: dashed;
  color: var(--muted-foreground);
}

.suggestions { display: grid; gap: 1rem; padding: 0; list-style: none }
.suggestions li { display: flex; gap: 0.8rem }
.suggestions svg { width: 2.4rem; height: 2.4rem; padding: 0.55rem; border-radius: 50%; background: var(--thick); color: var(--mortar) }
.chosen { display: flex; align-items: center; gap: 0.6rem }
.chosen > div { flex: 1 }
.leaf .twins { display: grid; margin: 0 -0.5rem; padding: 0; list-style: none }
.twins :is(button, .former) { display: flex; align-items: center; gap: 0.5rem; width: 100%; padding: 0.15rem 0.5rem; border-radius: 0.6rem }
.former { min-height: 3.3rem; color: var(--muted-foreground) }
.former .numeral { opacity: 0.4 }
.twins button:hover { background: var(--muted) }
.twins button[aria-pressed="true"] { background: #ffc53140 }

.numeral {
  display: grid;
  flex: none;
  place-items: center;
  width: 1.6rem;
  height: 1.6rem;
  border-radius: 50%;
  background: var(--ink);
  color: white;
  font-weight: 700;
}

/* A sign is sized in pixels, since rules/signposts.stet makes room for it by these figures. */
.sign { position: absolute; width: 32px; height: 32px; translate: -50% -50%; box-shadow: 0 0 0 2px white }
.sign.pointing { background: white; color: var(--ink); box-shadow: 0 0 0 2px var(--ink) }
.sign.to-first-difference { background: var(--first-difference); color: white }
.sign:hover { scale: 1.15 }
.pointer { position: absolute; inset: -14.4px; background: var(--ink); clip-path: polygon(50% 0, 66% 20%, 34% 20%) }

@media (max-width: 980px) {
  .zoom-controls { gap: 0.4rem; padding: 0.35rem 0.4rem 0.35rem 0.8rem }
  .zoom-controls p { width: 7rem }
  .zoom-controls small { display: none }
  .zoom-controls input { width: 6rem }
  .zoom-controls .word { position: absolute; clip-path: inset(50%) }
}

/* On a phone, the guide goes under the plaza. */
@media (max-width: 720px) {
  .app { grid-template: minmax(0, 56fr) minmax(0, 44fr) / minmax(0, 1fr) }
  .guide { order: 1 }
  .guide h1 { padding: 0.7rem 1.25rem 0; font-size: 1.25rem }
  .guide h1 em { display: inline }
  .guide > footer { display: none }
}

/* In a wide window the guide is beside the plaza, even on a phone, and takes at most half. */
@media (orientation: landscape) and (min-width: 560px) {
  .app { grid-template: minmax(0, 1fr) / min(368px, 50%) minmax(0, 1fr) }
  .guide { order: 0 }
}

@media (orientation: landscape) and (560px <= width <= 720px) {
  .app { grid-template-columns: 280px minmax(0, 1fr) }
  .guide h1, .guide [role="tablist"], .leaf { padding-inline: 0.75rem }
  .twins .portrait { width: 2rem; height: 2rem }
}
