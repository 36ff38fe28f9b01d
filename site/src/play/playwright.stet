// Writes a script from a play's number. The same number has the same dialogue on every night, and
// the night decides how much goes wrong.
import random { Rng }
import ../rules/hearing { Delivery }
import ./blocking { Route, longest_walk, mark_of, stray_spot, wing_of }
import ./cast { Actor, cast_size }
import ./lines { Line }
import ./script { Disturbance, Night, Noise, Scene, Script }
import ./story { Setting }
import ../rules/floor { Spot }

const scene_change_ticks = longest_walk + 60

// An actor sets off this long before the line that they'll say from the wrong place.
const wander_ticks = 110

// The words that stay the same throughout one telling of the story.
data Plot { adjective: Text, treasure: Text, kingdom: Text, snack: Text }

fn pick<T: Copy>(edit rng: Rng, choices: [T]) -> T {
  rng.choice(choices) else panic("there's always something to pick from")
}

fn Plot.new(edit muse: Rng) -> Plot {
  Plot {
    adjective: pick(edit muse, story.adjectives),
    treasure: pick(edit muse, story.treasures),
    kingdom: pick(edit muse, story.kingdoms),
    snack: pick(edit muse, story.snacks),
  }
}

fn Plot.fill_in(self, text: Str) -> Text {
  text.replace("TREASURE", @treasure).replace("KINGDOM", @kingdom).replace("SNACK", @snack)
}

fn Plot.title(self) -> Text {
  "The {@adjective} {@treasure[..1].upper_ascii()}{@treasure[1..]} of {@kingdom}"
}

type Playwright { script: Script, plot: Plot, muse: Rng, luck: Rng, unsaid_gossip: List<Text> }

pub fn write(play_number: Int, night: Night) -> Script {
  var muse = random.stream(play_number, 0), luck = random.stream(play_number, 1 + Int(night))
  plot = Plot(edit muse)
  var routes = [Route(wing_of(:narrator)); cast_size]
  for actor in Actor.all { routes[Int(actor)] = Route(place_in(:palace, actor)) }
  unsaid_gossip = luck.sample(story.gossip, story.gossip.size)
  draft = Script { title: plot.title(), night, routes }
  var playwright = Playwright { script: draft, plot, muse, luck, unsaid_gossip }
  for setting in Setting.all { playwright.add_scene(setting) }
  playwright.script.lines.sort_by(line => line.start)
  playwright.script
}

pub fn title_of(play_number: Int) -> Text {
  var muse = random.stream(play_number, 0)
  Plot(edit muse).title()
}

fn place_in(setting: Setting, actor: Actor) -> Spot {
  if setting.cast.has(actor) { mark_of(actor) } else { wing_of(actor) }
}

fn Playwright.add_scene(edit self, setting: Setting) {
  start = @script.length
  @script.scenes.push(Scene { setting, start })
  @script.disturbances.push(Disturbance {
    noise: :piano,
    start,
    end: start + scene_change_ticks - 20,
  })

  for actor in Actor.all {
    @script.routes[Int(actor)].walk_to(place_in(setting, actor), start)
  }

  dialogue = @write_dialogue(setting, start + scene_change_ticks)
  @add_wandering(setting, dialogue)
  @add_noises(dialogue)
  asides = @write_gossip(setting, dialogue)
  @script.lines += dialogue + asides
  @script.length = (@script.lines.map(line => line.end).max() else start) + 50
}

// Chooses which of a scene's lines go wrong in some way. The first is always left alone, since the
// actors have only just arrived.
fn Playwright.unlucky(edit self, line_count: Int, count: Size) -> List<Int> {
  @luck.sample(List.filled_by(line_count - 1, i => i + 1), count).sorted()
}

fn Playwright.write_dialogue(edit self, setting: Setting, start: Int) -> List<Line> {
  var dialogue = List<Line>(), next = start
  for beat in setting.beats() {
    saying = pick(edit @muse, beat.versions)
    line = Line(beat.actor, saying.delivery, @plot.fill_in(saying.text), next)
    next = line.end + @script.night.gap
    dialogue.push(line)
  }

  for i in @unlucky(dialogue.size, @script.night.surprises) {
    edit line = dialogue[i]
    line.delivery = pick(edit @luck, Delivery.all.filter(other => other != line.direction))
  }

  dialogue
}

// Whoever strays stays put until their next line, and so goes on ringing under other people's.
fn Playwright.add_wandering(edit self, setting: Setting, dialogue: [Line]) {
  strays = @unlucky(dialogue.size, @script.night.strays)
  for i, line in dialogue {
    to = if strays.has(i) { stray_spot(edit @luck) } else { place_in(setting, line.actor) }
    @script.routes[Int(line.actor)].walk_to(to, line.start - wander_ticks)
  }
}

// No fader could lift a whisper over a crying baby, so whispers are spared.
fn Playwright.add_noises(edit self, dialogue: [Line]) {
  for i in @unlucky(dialogue.size, @script.night.noises) {
    line = dialogue[i]
    if line.delivery == :whisper { continue }
    noise = pick(edit @luck, [Noise.baby, :phone, :rain])
    @script.disturbances.push(Disturbance { noise, start: line.start - 35, end: line.end })
  }
}

// Gossip starts in the pause before a line, where the audience can make it out, and runs on over
// the line itself.
fn Playwright.write_gossip(edit self, setting: Setting, dialogue: [Line]) -> List<Line> {
  idlers = Actor.all.filter(actor => not setting.cast.has(actor))
  var asides = List<Line>()
  for i in @unlucky(dialogue.size, @script.night.gossips) {
    text = @unsaid_gossip.pop() else break
    start = max(dialogue[i - 1].end + 10, (asides.last()?.end else 0) + 10)
    asides.push(Line { ..Line(pick(edit @luck, idlers), :speech, text, start), is_gossip: true })
  }

  asides
}
