.hollow { fill: #2c1c0a; opacity: .22 }
