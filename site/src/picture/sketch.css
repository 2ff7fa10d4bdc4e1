.guessed-bed { fill: none; stroke: #f3dfae; stroke-width: 2; stroke-dasharray: 6 5 }
.plumb { stroke: #fff; stroke-dasharray: 2 4; opacity: .6 }
.sounding { fill: #f3dfae; stroke: #3d3028 }
