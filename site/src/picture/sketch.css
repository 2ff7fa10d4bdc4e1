.guessed-bed { fill: none; stroke: #f3dfae; stroke-width: 2; stroke-dasharray: 6 5 }
.plumb { stroke: #fff; stroke-dasharray: 2 4; opacity: .6 }
.sounding { fill: #f3dfae; stroke: #3d3028 }
.counted { stroke: #fff; stroke-width: 2 }
.strip { fill-opacity: .6; stroke: #fff; stroke-opacity: .75 }
.edge-strip { fill: #fff5; stroke: #fffc }
.outline { fill-opacity: 0 }
.pennant { fill: #f08a3c; stroke: #6b2c08; stroke-width: 1.5; stroke-linejoin: round }
