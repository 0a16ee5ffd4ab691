<style>
.obstacle-line { fill: none; stroke: #3f7096; stroke-opacity: 0.55; stroke-linecap: round; stroke-linejoin: round }
.obstacle-area { fill: #6b5a4a; fill-opacity: 0.45; stroke: #4d4034; stroke-width: 0.2; stroke-linejoin: round }
</style>
