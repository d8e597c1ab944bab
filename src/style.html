<style>
text { font: 12px Helvetica, Arial, sans-serif; fill: #4a4238 }
polyline { fill: none; stroke-linejoin: round; stroke-linecap: round }
.paper { fill: #fffdf8 }
.heading { font: 26px Georgia, "Liberation Serif", serif; fill: #2e261d }
.headline { font-size: 14px }
.depth { font-size: 15px; font-weight: bold; fill: #2e261d }
.small { font-size: 10px }
.faint { fill: #7d7466 }
.middle { text-anchor: middle }
.end { text-anchor: end }
.root-zone { fill: #faf5ea }
.subsoil { fill: #ece9e4 }
.night { fill: #26345c; fill-opacity: 0.05 }
.rule { stroke: #cfc5b4 }
.grid { stroke: #5c4a2e; stroke-opacity: 0.09 }
.trace { stroke: #33291e; stroke-width: 1.4 }
.aside { font-style: italic }
.range { fill: #8fbf6a; fill-opacity: 0.3 }
.thirst { fill: #e8962e; fill-opacity: 0.45 }
.full { color: #2f7444 }
.thirsty { color: #a85a08 }
.level { stroke: currentColor; stroke-dasharray: 5 4 }
.label { fill: currentColor; font-weight: bold }
.ring { stroke: currentColor; stroke-width: 1.5; fill: #fff; fill-opacity: 0.4 }
.watering { color: #1763c6 }
.rain { color: #0a8791 }
.lost { color: #c62828 }
.unexplained { color: #86399e }
.bar, .flag { fill: currentColor }
.link { stroke: currentColor; stroke-width: 2; stroke-opacity: 0.65 }
.dotted { stroke-dasharray: 1 5 }
.arrival { fill: currentColor; stroke: #fff }
.delay { fill: currentColor; stroke: #fffdf8; stroke-width: 3; stroke-opacity: 0.7; stroke-linejoin: round; paint-order: stroke }
.query { fill: #fff; font-weight: bold }
.wood { stroke: #7b5a38; stroke-width: 1.2 }
.trunk { stroke-width: 5 }
.root { stroke-width: 2.2 }
.faded { stroke-opacity: 0.55 }
.dashed { stroke-dasharray: 9 5 }
.leaf { fill: #6da34d; fill-opacity: 0.8 }
.grape { fill: #5b3566 }
.key { fill: #5c5347 }
</style>
