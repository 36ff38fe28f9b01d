// The floor plan, in centimeters. `x` runs from left to right as the audience sees it, and `y` from
// the back wall to the front edge. The wings lie on either side of the stage.
pub const stage_width = 1000
pub const stage_depth = 500
pub const wing_width = 190

pub data Spot { x: Int, y: Int }

pub const loudspeakers: [Spot; 3] = [
  Spot { x: 60, y: stage_depth },
  Spot { x: stage_width / 2, y: 0 },
  Spot { x: stage_width - 60, y: stage_depth },
]

pub fn Spot.distance_to(self, other: Spot) -> Int {
  (across, along) = (F64(@x - other.x), F64(@y - other.y))
  (across * across + along * along).sqrt().round().to_int_clamped(0, 100_000)
}

pub fn Spot.nearest_loudspeaker(self) -> Spot {
  loudspeakers.min_by(speaker => @distance_to(speaker)) else panic("there are loudspeakers")
}

// The length of the loop's path through the air.
pub fn Spot.loop_length(self) -> Int {
  claim every speaker in loudspeakers { result <= @distance_to(speaker) }
  claim any speaker in loudspeakers { result == @distance_to(speaker) }

  @distance_to(@nearest_loudspeaker())
}

pub fn Spot.is_offstage(self) -> Bool { @x < 0 or @x > stage_width }

expect Spot { x: 360, y: 100 }.loop_length() == 172
expect Spot { x: 90, y: 460 }.loop_length() == 50
expect Spot { x: 940, y: 380 }.loop_length() == 120
