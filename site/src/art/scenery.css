.mat { fill: #9b7c50; stroke: #9b7c50; stroke-width: 22; stroke-linejoin: round }
.mat.edge { stroke: #6a5433; stroke-width: 42; opacity: .7 }
.straw, .twigs { fill: none; stroke-linecap: round }
.straw { stroke-width: 1.5; opacity: .42 }
.divide { stroke: #4a361d; stroke-width: 2; stroke-dasharray: 2 9; stroke-linecap: round; opacity: .7 }
.weave { stroke: #87602f; stroke-width: 13; stroke-dasharray: 30 8 }
.rim { fill: none; stroke: #c79a58; stroke-width: 11 }
.rim.binding { stroke: #8f6633; stroke-dasharray: 3 12 }
