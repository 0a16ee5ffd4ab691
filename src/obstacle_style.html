<style>
.obstacle-line { fill: none; stroke: #3f7096; stroke-opacity: 0.55; stroke-linecap: round; stroke-linejoin: round }
.obstacle-area { fill: #6b5a4a; fill-opacity: 0.45; stroke: #4d4034; stroke-width: 0.2; stroke-linejoin: round }
.obstacle-name { font-style: italic; stroke: #fff; stroke-width: 0.6; stroke-linejoin: round; paint-order: stroke }
.leader { stroke: #26221d; stroke-width: 0.18 }
</style>
