<style>
text { font-family: Helvetica, Arial, "Liberation Sans", sans-serif; font-size: 13px; fill: currentColor }
line, polyline { fill: none; stroke: currentColor; stroke-linejoin: round }
.page { color: #22272e }
.present { color: #1a5ba6 }
.proposed { color: #c8500a }
.title { font-size: 22px; font-weight: bold }
.caption { font-size: 14px }
.grid { stroke: #e8eaed }
.gear { stroke-width: 2.4 }
.gear.proposed { stroke-dasharray: 9 3 }
.resistance { color: #6e7781; stroke-width: 1 }
.resistance.level { color: #424a53; stroke-width: 1.8 }
.resistance.proposed { color: #c8500a; stroke-dasharray: 2 3 }
</style>
