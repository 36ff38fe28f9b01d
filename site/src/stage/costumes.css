.legs { fill: none; stroke: #2c2436; stroke-width: 9; stroke-linecap: round; stroke-linejoin: round }
.mic { fill: #1b1722 }
.mic.open { fill: #ff4545; stroke: #fff; stroke-width: 1.5 }
