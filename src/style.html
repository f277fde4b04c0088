<style>
svg { fill: #28303b }
text { font-family: Helvetica, Arial, sans-serif; font-size: 12px }
.title { font-size: 22px; font-weight: bold }
.summary { font-size: 13px; fill: #5d6673 }
.station { font-size: 13px }
.km { font-size: 11px; font-weight: normal; fill: #737c88 }
.time { text-anchor: middle }
.strong { font-weight: bold }
.end { text-anchor: end }
.minor { stroke: #1d2a3a; stroke-opacity: 0.06 }
.major { stroke: #1d2a3a; stroke-opacity: 0.13 }
.hour { stroke: #1d2a3a; stroke-opacity: 0.32 }
.midnight { stroke: #1d2a3a; stroke-opacity: 0.55; stroke-width: 1.5 }
.plain { stroke: #a3abb5; stroke-dasharray: 2 3 }
.passing { stroke: #7d8794; stroke-width: 1.2 }
.train { fill: none; stroke-width: 1.8; stroke-linejoin: round; stroke-linecap: round }
.number { font-weight: bold; text-anchor: middle; stroke: #fff; stroke-width: 2.5; stroke-linejoin: round; paint-order: stroke }
.conflict { fill-opacity: 0.12; stroke-width: 2.2 }
.extra { stroke-dasharray: 7 5 }
.window { fill: #d9f2e1; stroke: #8fd1a8; stroke-width: 0.6 }
.departures { fill: #35ab68 }
.times { font-size: 11px; text-anchor: middle; stroke: #d9f2e1; stroke-width: 3; stroke-linejoin: round; paint-order: stroke }
</style>
