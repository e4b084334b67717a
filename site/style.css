@import "stet/look";

@palette { color: #1f5f96; gray: warm }

:root {
  --font-heading: "Iowan Old Style", "Palatino Linotype", Palatino, "Times New Roman", serif;
  --font-size: 14px;
  --radius: 6px;
  --desk: #2c3a3d;
  --rule: 1px solid #e0d7c0;

  /* These match poster/sheet.stet. */
  --poster-shape: 1080 / 820;
  --paper: #f6eeda;
  --ink: #33291f;
  --deep-water: #123c63;
}

/* On a wide screen the controls are down the side, and the poster fills the rest. */
main {
  display: grid;
  grid-template:
    "header desk" auto
    "controls desk" minmax(0, 1fr)
    "footer desk" auto
    / 312px minmax(0, 1fr);
  height: 100dvh;
  background: #fbf7ec;
}

h1, h2 { margin: 0; font-family: var(--font-heading); font-weight: 400; line-height: 1.15 }
h1 { font-size: 28px; font-style: italic; letter-spacing: 0 }

main > header { grid-area: header; padding: 16px 20px 12px }
main > header > p { margin: 4px 0 0; color: var(--muted-foreground); line-height: 1.35 }

main > footer {
  grid-area: footer;
  display: grid;
  grid-template-columns: 1fr 1fr;
  gap: 6px;
  padding: 10px 20px;
  border-top: var(--rule);
}

.holdup { display: grid; gap: 8px; margin-top: 10px }
.unremembered { grid-column: span 2 }
.holdup p, .unremembered { margin: 0; color: #7d1d2c; font-size: 13px; line-height: 1.35 }

/* The poster */

.desk {
  grid-area: desk;
  display: grid;
  place-items: center;
  container-type: size;
  padding: 16px;
  background: var(--desk);
}

.easel, .sheet { width: min(100cqw, 100cqh * var(--poster-shape)) }
.waiting #poster, .waiting .overlay { opacity: 0.08 }
.easel { box-shadow: 0 6px 28px #0008 }
.easel .zoomable-buttons { inset: auto 2px 6px auto; flex-direction: column; gap: 2px }
.easel .zoomable-buttons button { width: 28px; height: 28px; min-height: 0; padding: 0 }

.sheet {
  position: relative;
  aspect-ratio: var(--poster-shape);
  cursor: crosshair;
  touch-action: none;
  user-select: none;
}

.sheet.tool-look { cursor: grab }
#poster, .overlay { position: absolute; inset: 0; width: 100%; height: 100% }

.overlay { pointer-events: none; fill: none; stroke-linecap: round; stroke-linejoin: round }
.veil { fill: var(--paper); opacity: 0.88 }
.drawn { stroke: #1f6aa8; stroke-width: 6 }
.planned { stroke: var(--ink); stroke-width: 2; stroke-dasharray: 0.1 6 }
.brush { stroke: var(--ink); stroke-width: 1.2; fill: #fff3 }
.ripple { stroke: var(--deep-water); stroke-width: 2; opacity: 0 }

@media (prefers-reduced-motion: no-preference) { .ripple { animation: ripple 1.2s ease-out } }
@keyframes ripple { from { r: 4px; opacity: 1 } }

/* The controls */

.controls { grid-area: controls; overflow-y: auto }
.controls section { display: grid; gap: 8px; padding: 11px 20px; border-top: var(--rule) }
.controls h2 { font-size: 18px }
.controls .row { align-items: center }
.segmented { display: flex; width: 100% }
.segmented button { flex: 1 }
.hint { margin: 0; color: var(--muted-foreground); font-size: 13px; line-height: 1.35; min-height: 2.7em }

.tools button { flex-direction: column; gap: 3px; height: auto; padding: 7px 0 5px }
.brush-size { display: flex; flex: 1; align-items: center; gap: 10px }
.brush-size input { width: 0; flex: 1 }

.year { margin: 0; font: italic 18px/1 var(--font-heading) }
.year b { font: 32px/1 var(--font-heading); font-variant-numeric: lining-nums tabular-nums }
.timeline .primary { min-width: 104px }
.timeline input { width: 100% }

.stranded dl { display: grid; grid-template-columns: minmax(0, 1fr); gap: 2px; margin: 0 }
.stranded dl div { display: flex; align-items: center; gap: 8px }
.stranded dt { flex: 1; overflow: hidden; text-overflow: ellipsis; white-space: nowrap; color: inherit }
.stranded dd { flex: none; margin: 0; font-variant-numeric: tabular-nums }

.stranded dl div::before {
  content: "";
  flex: none;
  width: 20px;
  height: 14px;
  border: 1px solid;
  background: repeating-linear-gradient(var(--slope), currentColor 0 1px, var(--paper) 1px 4px);
}

.owner-left::before { color: #7d1d2c; --slope: -45deg }
.owner-right::before { color: #1b4d33; --slope: 45deg }

.names { display: grid; grid-template-columns: repeat(3, minmax(0, 1fr)); gap: 6px }
.names label { gap: 2px; font-size: 12px; color: var(--muted-foreground) }
.names input { width: 100%; min-width: 0; padding-inline: 7px }
.dressing .row { column-gap: 20px }

.lakes ol {
  display: grid;
  grid-template-columns: repeat(auto-fill, minmax(35px, 1fr));
  gap: 4px;
  margin: 0;
  padding: 0;
  list-style: none;
}

.lakes li { margin: 0 }

.lakes button {
  width: 100%;
  padding: 3px 0;
  border-radius: 4px;
  background: #d6ecf5;
  color: var(--deep-water);
  font-size: 12px;
  text-align: center;
}

.lakes button:hover { background: #8fd0ea }
.lakes .later button { background: none; color: var(--muted-foreground) }

.gallery { width: 760px; max-width: calc(100vw - 24px) }
.gallery header { display: flex; align-items: baseline; gap: 12px }
.gallery header button { margin-inline-start: auto }

.gallery ul {
  display: grid;
  grid-template-columns: repeat(auto-fill, minmax(140px, 1fr));
  gap: 20px 12px;
  margin: 16px 0 0;
  padding: 0;
  list-style: none;
}

.gallery li { display: grid; grid-template: auto 1fr auto / 1fr 1fr; gap: 6px; margin: 0 }
.gallery li p { grid-column: span 2; margin: 0; overflow-wrap: anywhere; color: inherit }
.gallery li button { padding-inline: 6px }
.gallery img { display: block; width: 100%; height: 100% }

.gallery .picture {
  grid-column: span 2;
  aspect-ratio: var(--poster-shape);
  border: var(--rule);
  background: var(--paper);
}

.confirm { overflow-wrap: anywhere }
.help h2, .gallery h2 { font-size: 24px }
.help { width: 640px; max-width: calc(100vw - 24px) }
.help h2 { outline: none }
.help h2 + p { margin-top: 10px; color: inherit }

/* On a phone the controls are below the poster, and so are the zoom buttons. */
@media (max-width: 820px) {
  main { grid-template: "header" "desk" "controls" "footer" / minmax(0, 1fr); height: auto }
  .desk { container-type: inline-size; padding: 6px 6px 46px }
  .easel .zoomable-buttons { inset: auto 0 -40px auto; flex-direction: row; gap: 6px }
  .easel .zoomable-buttons button { width: 44px; height: 34px }
}
