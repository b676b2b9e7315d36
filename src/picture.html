<style>
text { font-family: sans-serif; fill: #2b2118 }
.page { fill: #f6f1e7 }
.panel { fill: #ffffff; stroke: #e2d8c5 }
.heading { font-size: 22px; font-weight: bold }
.title { font-size: 16px; font-weight: bold }
.note { font-size: 13px; fill: #6b5e4f }
.number { font-size: 11px; text-anchor: middle }
.membrane { fill: #f8f0dc; stroke: #f8f0dc; stroke-width: 46; stroke-linejoin: round }
.highlight { stroke: #ffd23f; stroke-width: 26; stroke-linecap: round }
g.average { fill: #7a4e1d; stroke: #7a4e1d; stroke-width: 1.8 }
g.first { fill: #1f6fb2; stroke: #1f6fb2; stroke-width: 1.6 }
g.second { fill: #d1500f; stroke: #d1500f; stroke-width: 1.6 }
g.typical { fill: #b0a89b; stroke: #b0a89b; stroke-width: 1.6 }
g.flagged { fill: #c0262d; stroke: #c0262d; stroke-width: 1.6 }
tspan.first { fill: #1f6fb2 }
tspan.second { fill: #d1500f }
</style>
