// Everything that will happen in one performance, apart from what's done at the desk.
import ../rules/floor { Spot }
import ../rules/hearing { quiet_hall }
import ../rules/levels { Level }
import ./blocking { Route }
import ./cast { Actor, cast_size }
import ./lines { Line }
import ./story { Setting }

// The three levels of difficulty. `gap` is the pause between lines, in ticks. The other numbers are
// how many lines in a scene are said beside a loudspeaker, gossiped over, or delivered wrongly.
pub table Night | title: Str | gap: Int | strays: Int | gossips: Int | surprises: Int
    | noises: Int {
  rehearsal | "Dress rehearsal" | 95 | 1 | 1 | 0 | 0
  opening   | "Opening night"   | 65 | 2 | 2 | 1 | 1
  closing   | "Closing night"   | 40 | 4 | 3 | 2 | 2
}

pub table Noise | caption: Str                      | level: Level {
  piano         | "Miss Pym plays the scene change" | 450
  baby          | "A baby is crying in row two"     | 440
  phone         | "Somebody’s phone is ringing"     | 430
  rain          | "Rain is drumming on the roof"    | 420
}

// A play is known by the number that its script is written from. These are the ones on offer.
pub const last_play_number = 99_999

pub type PlayNumber = Int where 1 <= it <= last_play_number

// Every play has this many lines. They're numbered in order, and gossip doesn't count.
pub const line_count = 24

pub type LineNumber = Int where 1 <= it <= line_count

pub data Disturbance { noise: Noise, start: Int, end: Int }
pub data Scene { setting: Setting, start: Int }

// The lines are in the order that they start, with the gossip among them.
pub data Script {
  title: Text,
  night: Night,
  scenes: List<Scene> = [],
  lines: List<Line> = [],
  routes: [Route; cast_size],
  disturbances: List<Disturbance> = [],
  length: Int = 0,
}

pub fn Script.spot_of(self, actor: Actor, tick: Int) -> Spot { @routes[Int(actor)].spot_at(tick) }

pub fn Script.setting_at(self, tick: Int) -> Setting {
  @scenes.last_where(scene => scene.start <= tick)?.setting else :palace
}

// The line that an actor is in the middle of, which may be gossip.
pub fn Script.line_of(self, actor: Actor, tick: Int) -> read Line? {
  @lines.first_where(line => line.actor == actor and line.is_under_way(tick))
}

pub fn Script.lines_begun(self, tick: Int) -> Size {
  @lines.count(line => not line.is_gossip and line.start <= tick)
}

pub fn Script.lines_over(self, tick: Int) -> Size {
  @lines.count(line => not line.is_gossip and line.end <= tick)
}

pub fn Script.number_of(self, line: Line) -> LineNumber? {
  if line.is_gossip { none } else { LineNumber.of(@lines_begun(line.start)) }
}

pub fn Script.noise_at(self, tick: Int) -> Noise? {
  @disturbances.first_where(it => it.start <= tick < it.end)?.noise
}

pub fn Script.noise_level_at(self, tick: Int) -> Level {
  max(@noise_at(tick)?.level else quiet_hall, quiet_hall)
}
