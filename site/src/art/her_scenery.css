.sunlight { filter: blur(60px); opacity: .75 }
.twigs { fill: none; stroke-linecap: round }
