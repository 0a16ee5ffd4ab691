<style>
text { font-family: Helvetica, Arial, "Liberation Sans", "Noto Sans Ethiopic", sans-serif; fill: #26221d; text-rendering: geometricPrecision }
.middle { text-anchor: middle }
.end { text-anchor: end }
.bold { font-weight: bold }
.paper { fill: #fff }
.ink { fill: #26221d }
.rule { fill: none; stroke: #26221d; stroke-width: 0.2 }
.field { fill: #faf6ea }
.fence { fill: none; stroke: #26221d; stroke-width: 0.5; stroke-linejoin: round }
.corner { fill: #fff; stroke: #26221d; stroke-width: 0.3 }
.shade { fill: #4c8a45; fill-opacity: 0.4; stroke: #2f6430; stroke-width: 0.3; stroke-dasharray: 1 0.6 }
.trunk { fill: #5b3d21 }
.plot { fill-opacity: 0.55; stroke: #4a443b; stroke-width: 0.25 }
.tint0 { fill: #8ec5ea }
.tint1 { fill: #f5cf68 }
.tint2 { fill: #c6a9e3 }
.tint3 { fill: #f2a385 }
.tint4 { fill: #86d3c0 }
.tint5 { fill: #f0abcb }
.tint6 { fill: #c5d477 }
.tint7 { fill: #b9b5ad }
.border-tree { fill: none; stroke: #3d4a36; stroke-width: 0.25 }
.measured-tree { fill: #fff; stroke: #1f4d2b; stroke-width: 0.35 }
.walk { fill: none; stroke: #1f4d2b; stroke-width: 0.25; stroke-dasharray: 0.8 0.6 }
.walk-arrow { fill: #1f4d2b }
.survey { fill: #b3261e }
.baseline { stroke: #b3261e; stroke-width: 0.55 }
.measure { stroke: #b3261e; stroke-width: 0.18 }
.stripe { fill: #f3f0e8 }
.contour { fill: none; stroke: #b08850; stroke-width: 0.2; stroke-linecap: round }
.spot { stroke: #80591f; stroke-width: 0.25 }
.height { fill: #80591f; font-style: italic; stroke: #faf6ea; stroke-width: 1; stroke-linejoin: round; paint-order: stroke }
</style>
