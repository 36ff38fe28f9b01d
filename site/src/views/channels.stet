// The six channel strips.
import ../booth
import ../play/cast { Actor }
import ../rules/desk { fader_bottom, fader_top }
import ../rules/feedback
import ../rules/hearing { overload_level }
import ../rules/levels { Level, decibel, signed_decibels }
import ../rules/notes
import ../rules/strips
import ./slider { Slider, Track }

// The handle is the cap, whose height is in channels.css too.
const fader_track = Track { low: fader_bottom, high: fader_top, is_upright: true, handle: 26.0 }

// A meter is empty at this level, and full where the desk overloads.
const meter_bottom = 25 * decibel

pub view Channels() {
  live open_count = booth.board.open_count()
  live cost = feedback.crowding(@open_count)

  <section class="panel channels" aria-label="Microphones">
    <header>
      <h2>"Microphones"</h2>
      <p class="crowding">
        "{@open_count} open"
        if @cost > 0 {
          ", which costs {@cost / decibel}.{@cost % decibel} dB of margin"
        }
      </p>
    </header>
    <div class="strips">
      for actor in Actor.all { <Strip actor={actor}/> }
    </div>
  </section>
}

view Strip(actor: Actor) {
  live channel = booth.board.channel(actor)
  live duty = strips.duty_of(booth.performance, actor)
  live gain = booth.performance.loop_gain(booth.board, actor)
  live risk = strips.risk_of(booth.performance, booth.board, actor)
  live note = booth.performance.note_of(actor)

  <div
    class="strip actor-{actor.name} duty-{@duty.name} risk-{@risk.name}"
    role="group"
    aria-label={actor.role}
  >
    <p class="duty">{@duty.label}</p>
    <Fader actor={actor}/>
    <p class="margin">
      if @gain is some(tenths) {
        <b>{notes.name(@note)}</b>
        <span>
          if @risk == :ringing { " rings" } else { " {signed_decibels(tenths)}" }
        </span>
      } else {
        "closed"
      }
    </p>
    <button
      class="plain switch"
      aria-label="{actor.role}’s microphone"
      aria-pressed={not @channel.is_muted}
      on.click={booth.toggle_mute(actor)}
    >
      <b><span class="wide-only">"{actor.microphone_number()} "</span>{actor.role}</b>
      <small>
        <span class="narrow-only">"{actor.microphone_number()} "</span>
        if @channel.is_muted { "Muted" } else { "On" }
      </small>
    </button>
  </div>
}

// How far up a fader's travel a gain is, as a percentage.
fn travel(gain: F64) -> F64 {
  (100.0 * (gain - F64(fader_bottom)) / F64(fader_top - fader_bottom)).clamp(0.0, 100.0)
}

fn meter_percent(level: Level) -> Int {
  ((level - meter_bottom) * 100 / (overload_level - meter_bottom)).clamp(0, 100)
}

pub fn fader_text(fader: Int) -> Text {
  if fader == fader_bottom { return "off" }
  if fader > 0 { "+{fader}" } else if fader < 0 { "−{-fader}" } else { "0" }
}

view Fader(actor: Actor) {
  live fader = booth.board.channel(actor).fader
  live highest_safe =
    strips.highest_safe_fader(booth.board, actor, booth.performance.loop_length(actor))
  live level = booth.hall.voices[Int(actor)]?.level else 0
  live is_distorting = booth.hall.voices[Int(actor)]?.distortion is not none

  <div class="fader">
    <div class="travel" aria-hidden="true">
      <div
        class="red-zone"
        style.height="{(100.0 - travel(F64(@highest_safe) + 0.5)).round()}%"
      ></div>
      <div class="unity" style.bottom="{travel(0.0)}%"></div>
      <div class="meter" class.distorting={@is_distorting}>
        <div style.height="{meter_percent(@level)}%"></div>
      </div>
      <div class="cap" style.bottom="{travel(F64(@fader))}%">{fader_text(@fader)}</div>
    </div>
    <Slider
      class="slider"
      track={fader_track}
      setting={@fader}
      aria-label="{actor.role}’s fader"
      aria-valuetext={if @fader == fader_bottom { "off" } else { "{fader_text(@fader)} dB" }}
      on.slide={booth.set_fader(actor, value)}
    />
  </div>
}
