// Where the actors stand, and how they get there.
import random { Rng }
import ../rules/floor { Spot, loudspeakers }
import ./cast { Actor }

const centimeters_per_tick = 3

// Someone with a long way to go runs, so that they're never on the move for longer than this.
pub const longest_walk = 150

data Walk { from: Spot, to: Spot, start: Int, end: Int }

// One actor's movements through the whole play.
pub type Route { first: Spot, walks: List<Walk> = [] }

pub fn Route.new(first: Spot) -> Route { Route { first } }

pub fn Route.spot_at(self, tick: Int) -> Spot {
  walk = @walks.last_where(it => it.start <= tick) else return @first
  if tick >= walk.end { return walk.to }
  (done, whole) = (tick - walk.start, walk.end - walk.start)
  Spot {
    x: walk.from.x + (walk.to.x - walk.from.x) * done / whole,
    y: walk.from.y + (walk.to.y - walk.from.y) * done / whole,
  }
}

pub fn Route.is_walking(self, tick: Int) -> Bool { @spot_at(tick) != @spot_at(tick + 2) }

pub fn Route.destination(self) -> Spot { @walks.last()?.to else @first }

// Sets off at `tick`, even from the middle of another walk, but never before the last one began.
pub fn Route.walk_to(edit self, to: Spot, tick: Int) {
  if to == @destination() { return }
  start = max(tick, @walks.last()?.start else tick)
  from = @spot_at(start)
  duration = min(from.distance_to(to) / centimeters_per_tick, longest_walk)
  @walks.push(Walk { from, to, start, end: start + duration })
}

// The taped crosses where the actors are meant to stand, which are well clear of the loudspeakers.
pub table mark_of(actor: Actor) -> Spot {
  :narrator => Spot { x: 205, y: 170 }
  :queen    => Spot { x: 370, y: 340 }
  :wizard   => Spot { x: 345, y: 320 }
  :knight   => Spot { x: 510, y: 410 }
  :dragon   => Spot { x: 665, y: 325 }
  :tree     => Spot { x: 790, y: 180 }
}

pub table wing_of(actor: Actor) -> Spot {
  :narrator => Spot { x: -140, y: 0 }
  :queen    => Spot { x: -55, y: 110 }
  :wizard   => Spot { x: -130, y: 300 }
  :knight   => Spot { x: 1140, y: 0 }
  :dragon   => Spot { x: 1050, y: 100 }
  :tree     => Spot { x: 1130, y: 300 }
}

// The directions from a loudspeaker in which there's stage to stand on. 90 is toward the audience.
fn stageward_degrees(speaker: Spot) -> (Int, Int) {
  if speaker.y == 0 { return (20, 160) }
  if speaker.x < floor.stage_width / 2 { (-80, -10) } else { (-170, -100) }
}

// A place on the stage that's much too close to one of the loudspeakers.
pub fn stray_spot(edit rng: Rng) -> Spot {
  speaker = loudspeakers[rng.below(loudspeakers.size)]
  (least, most) = stageward_degrees(speaker)
  angle = F64(rng.between(least, most)).to_radians()
  distance = F64(rng.between(70, 150))
  Spot {
    x: speaker.x + (distance * angle.cos()).to_int_clamped(-200, 200),
    y: speaker.y + (distance * angle.sin()).to_int_clamped(-200, 200),
  }
}

test "a walk that's interrupted turns from where the actor has got to" {
  var route = Route(Spot { x: 0, y: 0 })
  route.walk_to(Spot { x: 300, y: 0 }, 10)
  route.walk_to(Spot { x: 150, y: 90 }, 60)
  expect [0, 35, 60, 70, 500].map(tick => (route.spot_at(tick).x, route.spot_at(tick).y))
    == [(0, 0), (75, 0), (150, 0), (150, 30), (150, 90)]
  expect route.is_walking(35) and not route.is_walking(500)
}

test "the marks are on the stage, and over three meters from any loudspeaker" {
  for actor in Actor.all {
    expect not mark_of(actor).is_offstage() and mark_of(actor).loop_length() > 300
    expect wing_of(actor).is_offstage()
  }
}

test "a stray spot is on the stage, beside a loudspeaker" (seed: u32) {
  var rng = random.new(seed)
  spot = stray_spot(edit rng)
  expect not spot.is_offstage() and 0 <= spot.y <= floor.stage_depth
  expect 65 <= spot.loop_length() <= 150
}
