<style>
text { font-family: Helvetica, Arial, "Liberation Sans", sans-serif; font-size: 13px; fill: currentColor }
line, polyline { fill: none; stroke: currentColor; stroke-linejoin: round }
.page { color: #22272e }
.grade { color: #57606a }
.present { color: #1a5ba6 }
.proposed { color: #c8500a }
.title { font-size: 22px; font-weight: bold }
.caption { font-size: 14px }
.grid { stroke: #e8eaed }
.gear { stroke-width: 2.4 }
.gear.proposed { stroke-dasharray: 9 3 }
.resistance { color: #6e7781; stroke-width: 1 }
.resistance.level { color: #424a53; stroke-width: 1.8 }
.resistance.proposed { color: #c8500a; stroke-dasharray: 2 3 }
.mark { fill: currentColor; stroke: white; stroke-width: 1.2 }
.mark.proposed { fill: white; fill-opacity: 0.55; stroke: currentColor; stroke-width: 2 }
.mark.warning { fill: #ffd33d; fill-opacity: 1; stroke: currentColor }
.drop { stroke-width: 1 }
.plumb { stroke-width: 1.2; stroke-dasharray: 4 3 }
.label { font-size: 12px; text-anchor: middle; stroke: white; stroke-width: 4; stroke-linejoin: round; paint-order: stroke }
.label.grade { stroke-width: 7 }
.leader { stroke-width: 0.6 }
.gear-name, .top-speed { font-weight: bold }
.heading { font-size: 14px; font-weight: bold }
.row { color: #57606a }
.changed { color: #c8500a; font-weight: bold }
.alert { color: #a4262c }
</style>
