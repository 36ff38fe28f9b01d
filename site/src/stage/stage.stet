// The view from the sound desk: the stage, and a cutaway of the wings on either side.
import math
import ../booth
import ../play/blocking { mark_of }
import ../play/cast { Actor }
import ../play/lines { syllable_ticks }
import ../rules/feedback { resting_ring }
import ../rules/floor { Spot, loudspeakers, stage_width, wing_width }
import ../rules/hearing { Delivery }
import ../rules/notes
import ../rules/show { is_howl }
import ../rules/strips
import ./costumes
import ./overlays
import ./scenery

const picture_width = stage_width + 2 * wing_width
const picture_height = 580

// The floor is seen at an angle, so distances from back to front look shorter than they are.
const foreshortening = 0.42

fn picture_y(spot: Spot) -> F64 { 292.0 + F64(spot.y) * foreshortening }

fn placement(spot: Spot) -> Text { "translate({spot.x} {picture_y(spot).to_fixed(1)})" }

fn spot_of(actor: Actor) -> Spot {
  booth.performance.script.spot_of(actor, booth.performance.tick)
}

// `children` are laid over the picture.
pub view Stage(children: view()) {
  live setting = booth.performance.script.setting_at(booth.performance.tick)
  live back_to_front = Actor.all.sorted_by(actor => spot_of(actor).y)

  <div class="stage">
    <svg
      viewBox="{-wing_width} 0 {picture_width} {picture_height}"
      role="img"
      aria-label="The stage, set as {@setting.title}"
    >
      <scenery.Hall/>
      <scenery.Backdrop setting={@setting}/>
      <scenery.Curtains/>
      for actor in @setting.cast {
        <path
          class="mark actor-{actor.name}"
          transform={placement(mark_of(actor))}
          d="M-20-7L20 7M-20 7L20-7"
        />
      }
      <Loudspeaker spot={loudspeakers[1]}/>
      for actor in @back_to_front { <Player actor={actor}/> }
      <Loudspeaker spot={loudspeakers[0]}/>
      <Loudspeaker spot={loudspeakers[2]}/>
      for actor in Actor.all { <Loop actor={actor}/> }
      <scenery.Audience is_wincing={booth.performance.rings.any(is_howl)}/>
    </svg>
    for actor in Actor.all {
      spot = spot_of(actor)
      <overlays.Bubble
        actor={actor}
        across={F64(spot.x + wing_width) * 100.0 / F64(picture_width)}
        down={(picture_y(spot) - 178.0) * 100.0 / F64(picture_height)}
      />
    }
    <overlays.Captions/>
    children()
  </div>
}

view Loudspeaker(spot: Spot) {
  <g class="loudspeaker" transform={placement(spot)}>
    <path d="M0-50V-12M-18 2L0-14L18 2" class="stand"/>
    <rect x="-24" y="-120" width="48" height="74" rx="6"/>
    <circle cy="-71" r="16"/>
    <circle cy="-103" r="7"/>
  </g>
}

// The path from a loudspeaker back to a microphone, which shows while it's in danger of ringing.
// Waves spread from the loudspeaker as the ring builds.
view Loop(actor: Actor) {
  live spot = spot_of(actor)
  live speaker = @spot.nearest_loudspeaker()
  live risk = strips.risk_of(booth.performance, booth.board, actor)
  live swell = F64(booth.performance.ring_of(actor) - resting_ring) * 0.3
  live meters = F64(booth.performance.loop_length(actor)) / 100.0

  (cone_y, mic_y) = (picture_y(@speaker) - 71.0, picture_y(@spot) - 84.0)

  if @swell > 0.0 {
    <g class="waves" transform="translate({@speaker.x} {cone_y})">
      for i, share in [0.4, 0.7, 1.0] key i { <circle r={20.0 + @swell * share}/> }
    </g>
  }
  if @risk is :close | :ringing {
    <g class="loop risk-{@risk.name}" data-actor={actor.name}>
      <path d="M{@speaker.x} {cone_y}L{@spot.x + 16} {mic_y}"/>
      if @risk == :ringing {
        <g transform="translate({(@speaker.x + @spot.x) / 2} {(cone_y + mic_y) / 2.0 + 52.0})">
          <rect x="-68" y="-17" width="136" height="32" rx="16"/>
          <text y="6">
            "{@meters.to_fixed(1)} m · {notes.name(booth.performance.note_of(actor))}"
          </text>
        </g>
      }
    </g>
  }
}

table widest_mouth(delivery: Delivery) -> F64 {
  :whisper => 2.5
  :speech  => 5.5
  :shout   => 10.0
}

// The mouth opens and shuts once in each syllable.
fn mouth_of(actor: Actor) -> F64 {
  tick = booth.performance.tick
  line = booth.performance.script.line_of(actor, tick) else return 0.0
  word = line.word_at(tick) else return 0.0
  through = F64((tick - word.start) % syllable_ticks) / F64(syllable_ticks)
  widest_mouth(line.delivery) * (0.3 + 0.7 * (through * math.pi).sin())
}

fn stride_of(actor: Actor) -> F64 {
  tick = booth.performance.tick
  is_walking = booth.performance.script.routes[Int(actor)].is_walking(tick)
  if is_walking { 9.0 * (F64(tick) * 0.45).sin() } else { 0.0 }
}

view Player(actor: Actor) {
  live spot = spot_of(actor)
  live stride = stride_of(actor)
  live is_mic_open = booth.board.channel(actor).is_open()

  <g
    class="player actor-{actor.name}"
    class.offstage={@spot.is_offstage()}
    transform={placement(@spot)}
  >
    <g class="figure" transform="scale({0.98 + F64(@spot.y) * 0.0004}) rotate({@stride * 0.3})">
      <costumes.Child
        actor={actor}
        mouth={mouth_of(actor)}
        stride={@stride}
        is_mic_open={@is_mic_open}
      />
    </g>
    <g class="channel-number" class.open={@is_mic_open} transform="translate(0 22)">
      <circle r="15"/>
      <text y="7">"{actor.microphone_number()}"</text>
    </g>
  </g>
}
