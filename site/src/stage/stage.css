.stage { position: relative; container-type: inline-size; overflow: hidden; border-radius: 12px; background: #15121f; align-content: center; user-select: none }
svg { display: block; width: 100% }
text { text-anchor: middle; font-weight: 700 }

.mark { stroke: var(--actor); stroke-width: 6; opacity: 0.8 }
.loudspeaker rect { fill: #17151d; stroke: #5b566b; stroke-width: 3 }
.loudspeaker circle { fill: #302c3c; stroke: #7a748e; stroke-width: 3 }
.stand { fill: none; stroke: #17151d; stroke-width: 6; stroke-linecap: round }

.figure { transition: filter 0.4s }
.offstage .figure { filter: brightness(0.68) }
.channel-number circle { fill: #15121f; stroke: var(--actor); stroke-width: 3 }
.channel-number text { fill: var(--actor); font-size: 20px }
.channel-number.open circle { fill: var(--actor) }
.channel-number.open text { fill: #15121f }

.waves circle { fill: #ff616122; stroke: var(--bad); stroke-width: 4; opacity: 0.75 }
.loop path { stroke: #ffe08a; stroke-width: 3; stroke-dasharray: 2 10; stroke-linecap: round }
.loop.risk-ringing path { stroke: #ff3b3b; stroke-width: 6 }
.loop rect { fill: var(--bad) }
.loop text { fill: var(--night); font-size: 20px }
