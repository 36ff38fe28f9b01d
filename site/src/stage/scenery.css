.wing-sign { fill: #776c8c; font-size: 20px; font-weight: 700; letter-spacing: 5px; text-anchor: middle }
.backdrop { animation: fly-in 0.9s ease-out }
@keyframes fly-in { from { transform: translateY(-280px) } }

.audience { fill: #09070f }
.arms { fill: none; stroke: #09070f; stroke-width: 12; stroke-linecap: round; stroke-linejoin: round; transform: translateY(30px); transition: transform 0.25s }
.wincing .arms { transform: none }

@media (prefers-reduced-motion: reduce) { .backdrop { animation: none } }
