@import "stet/look";

@palette { color: #1f5f96; gray: warm }

:root {
  --font-heading: "Iowan Old Style", "Palatino Linotype", Palatino, "Times New Roman", serif;
  --font-size: 14px;
  --radius: 6px;
  --panel: #fbf7ec;
  --desk: #2c3a3d;
  --rule: #e0d7c0;
  --panel-width: 304px;
  --poster-shape: 1080 / 820;
}

body { background: var(--panel) }

/* On a wide screen the controls are down the side, and the poster fills the rest. */
main {
  display: grid;
  grid-template: "header desk" auto "controls desk" minmax(0, 1fr) / var(--panel-width) minmax(0, 1fr);
  height: 100dvh;
}

main > header { grid-area: header; padding: 18px 20px 14px }
h1 { font-size: 26px; font-weight: 400; font-style: italic; line-height: 1.15 }
main > header p { margin-top: 6px; color: var(--muted-foreground); line-height: 1.4 }

.desk {
  grid-area: desk;
  display: grid;
  place-items: center;
  container-type: size;
  padding: 16px;
  background: var(--desk);
}

.sheet {
  position: relative;
  width: min(100cqw, 100cqh * var(--poster-shape));
  aspect-ratio: var(--poster-shape);
  box-shadow: 0 6px 28px #0008;
  cursor: crosshair;
  touch-action: none;
  user-select: none;
}

#poster, .overlay { position: absolute; inset: 0; width: 100%; height: 100% }

.overlay { pointer-events: none; fill: none; stroke-linecap: round; stroke-linejoin: round }
.veil { fill: #f6eeda; opacity: 0.88 }
.drawn { stroke: #1f6aa8; stroke-width: 6 }
.brush { stroke: #33291f; stroke-width: 1.2; fill: #fff3 }
.ripple { stroke: #123c63; stroke-width: 2; opacity: 0; animation: ripple 1.2s ease-out }
@keyframes ripple { from { r: 4px; opacity: 1 } }
.planned { stroke: #33291f; stroke-width: 2; stroke-dasharray: 0.1 6 }

.hint { color: var(--muted-foreground); font-size: 13px; line-height: 1.4; min-height: 2.8em }

.controls { grid-area: controls; overflow-y: auto }
.controls section { display: grid; gap: 10px; padding: 14px 20px; border-top: 1px solid var(--rule) }
.segmented { display: flex; width: 100% }
.segmented button { flex: 1 }

.controls .row { align-items: center }
.tools button { flex-direction: column; gap: 3px; height: auto; padding: 7px 0 5px }
.brush-size { display: flex; flex: 1; height: 34px; align-items: center; gap: 10px }
.brush-size input { width: 0; flex: 1 }

.year small { display: block; color: var(--muted-foreground) }
.year b { font: 32px/1 var(--font-heading); font-variant-numeric: lining-nums tabular-nums }
.timeline .primary { min-width: 104px }
.timeline input { width: 100% }

.controls h2 { font-size: 18px; font-weight: 400 }
.lakes ol { display: grid; grid-template-columns: repeat(auto-fill, minmax(40px, 1fr)); gap: 4px; margin: 0; padding: 0; list-style: none }
.lakes li { margin: 0 }
.lakes button { width: 100%; padding: 3px 0; border-radius: 4px; background: #d6ecf5; color: #123c63; font-size: 12px; text-align: center }
.lakes button:hover { background: #8fd0ea }
.lakes .later button { background: none; color: var(--muted-foreground); box-shadow: inset 0 0 0 1px var(--rule) }

.stranded dl { display: grid; gap: 4px; margin: 0 }
.stranded dl div { display: flex; align-items: center; gap: 8px }
.stranded dt { flex: 1; overflow: hidden; text-overflow: ellipsis; white-space: nowrap; color: inherit }
.stranded dd { margin: 0; font-variant-numeric: tabular-nums }
.stranded dl div::before { content: ""; flex: none; width: 20px; height: 14px; border: 1px solid }
.owner-left::before { color: #7d1d2c; background: repeating-linear-gradient(-45deg, currentColor 0 1px, #f5e0d0 1px 4px) }
.owner-right::before { color: #1b4d33; background: repeating-linear-gradient(45deg, currentColor 0 1px, #e4e9cd 1px 4px) }

.names { display: grid; grid-template-columns: repeat(3, minmax(0, 1fr)); gap: 6px }
.names label { gap: 2px; font-size: 12px; color: var(--muted-foreground) }
.names input { width: 100%; min-width: 0; padding-inline: 7px }
.dressing .row { column-gap: 20px }

@media (max-width: 820px) {
  main { grid-template: "header" "desk" "controls" / minmax(0, 1fr); height: auto }
  .desk { container-type: inline-size; padding: 6px }
}
