<style>
.window.waiting { fill: #fdf0b8; stroke: #d4a900; stroke-width: 1.2; stroke-linejoin: round }
.departures.waiting { fill: #e3b800 }
.times.waiting { stroke: #fdf0b8 }
</style>
