// The filters, under a chart of every open microphone's note and loop gain.
import browser
import ../booth
import ../play/cast { Actor }
import ../rules/desk { FilterId, Tuning }
import ../rules/levels { decibel }
import ../rules/notes { Note, highest_note }
import ../rules/pins
import ../rules/strips
import ./slider { Slider, Track }
import ./spacing

const note_count = highest_note + 1

// The handle is the knob, whose width is in filters.css too.
const tuner_track = Track { low: 0, high: highest_note, is_upright: false, handle: 36.0 }

// The gains at the top and the bottom of the chart.
const top_gain = 10 * decibel
const bottom_gain = -20 * decibel

fn percent_across(note: Note) -> F64 { ((F64(note) + 0.5) * 100.0 / F64(note_count)).round_to(1) }

fn percent_up(gain: Int) -> F64 {
  share = F64(gain - bottom_gain) / F64(top_gain - bottom_gain)
  (share * 100.0).clamp(4.0, 94.0).round_to(1)
}

// How many pixels to the right of its stem each open microphone's head goes, on a chart this wide.
fn head_offsets(width: Int) -> Map<Actor, Int> {
  open = Actor.all
    .filter(actor => booth.board.channel(actor).is_open())
    .sorted_by(actor => booth.performance.note_of(actor))
  stems = open.map(actor => (2 * booth.performance.note_of(actor) + 1) * width / (2 * note_count))
  var offsets = Map<Actor, Int>()
  for i, head in spacing.spread(stems, width) { offsets[open[i]] = head - stems[i] }
  offsets
}

fn note_under(event: PointerEvent) -> Note {
  (event.x / event.width * F64(note_count)).floor().to_int_clamped(0, highest_note)
}

pub view Filters() {
  <section class="panel" aria-label="Filters">
    <header>
      <h2>"Filters"</h2>
      <p>"Press on a pin to cut its note"</p>
    </header>
    <div class="rack">
      <div class="axis" aria-hidden="true">
        <span class="over">"Rings"</span>
        <span style.bottom="{percent_up(0)}%">"0 dB"</span>
        <span style.bottom="{percent_up(-10 * decibel)}%">"−10"</span>
        <span class="under">"Loop gain"</span>
      </div>
      <Chart/>
      for id in FilterId.all { <FilterRow id={id}/> }
    </div>
  </section>
}

// A filter that a pointer is dragging, with its note and the pointer's place when it was picked up.
data Grip { id: FilterId, note: Note, x: F64 }

view Chart() {
  var grips = Map<Int, Grip>()
  var width = 0
  live offsets = head_offsets(@width)

  fn measure(element: HTMLElement) {
    ResizeObserver(_ => @width = element.client_width).observe(element)
  }

  fn grab(event: PointerEvent, tuning: Tuning) {
    if event.button != 0 or @grips.has(event.id) { return }
    @grips[event.id] = Grip { id: tuning.id, note: tuning.note, x: event.client_x }
    booth.tune_filter(tuning.id, tuning.note)
  }

  // A pin hears a press before the chart does, and takes it for its own note.
  fn press_pin(event: PointerEvent, actor: Actor) {
    grab(event, pins.press(booth.performance, booth.board, actor))
  }

  fn press_chart(event: PointerEvent) {
    note = note_under(event)
    grab(event, Tuning { id: pins.filter_for(booth.performance, booth.board, note), note })
  }

  fn drag(event: PointerEvent) {
    grip = @grips.get(event.id) else return
    semitones = ((event.client_x - grip.x) / event.width * F64(note_count)).round()
    booth.tune_filter(grip.id, grip.note + semitones.to_int_clamped(-note_count, note_count))
  }

  <div
    class="chart"
    role="img"
    aria-label="The note and loop gain of each open microphone"
    on.mount={measure(element)}
    on.pointerdown={press_chart(event)}
    on.pointermove={drag(event)}
    on.pointerup={_ = @grips.swap_remove(event.id)}
    on.pointercancel={_ = @grips.swap_remove(event.id)}
  >
    <div class="plot">
      <div class="danger-zone" style.bottom="{percent_up(0)}%"></div>
      <svg viewBox="0 0 {note_count} 30" preserveAspectRatio="none">
        <polygon class="cut" points={cut_outline()}/>
      </svg>
      for actor in Actor.all {
        if @offsets.get(actor) is some(offset) {
          <Pin actor={actor} offset={offset} on.pointerdown={press_pin(event, actor)}/>
        }
      }
    </div>
    <div class="keys">
      for note in 0..=highest_note {
        <span class.sharp={notes.is_sharp(note)}>
          if note % 12 == 0 { "C" }
        </span>
      }
    </div>
  </div>
}

// The filters' cut hangs from the top of the chart, on the same scale of decibels as the pins.
fn cut_outline() -> Text {
  var points = "0,-1"
  for note in 0..=highest_note {
    cut = booth.board.cut_at(note)
    points.add(" {F64(note) + 0.5},{if cut == 0 { -1 } else { cut / decibel }}")
  }

  "{points} {note_count},-1"
}

// An arm joins the stem to a head that has stepped aside.
view Pin(actor: Actor, offset: Int, ...div) {
  live note = booth.performance.note_of(actor)
  live gain = booth.performance.loop_gain(booth.board, actor)
  live risk = strips.risk_of(booth.performance, booth.board, actor)

  if @gain is some(tenths) {
    <div
      class="pin actor-{actor.name} risk-{@risk.name}"
      style.left="{percent_across(@note)}%"
      style.height="{percent_up(tenths)}%"
      ...
    >
      <span class="arm" style.left="{min(offset, 0)}px" style.width="{offset.abs() + 3}px"></span>
      <b style.margin-left="{offset}px">"{actor.microphone_number()}"</b>
    </div>
  }
}

view FilterRow(id: FilterId) {
  live filter = booth.board.filter(id)

  <button
    class="plain switch"
    aria-label="Filter {id.letter}"
    aria-pressed={@filter.is_on}
    on.click={booth.toggle_filter(id)}
  >
    <b>{id.letter}</b>
    if @filter.is_on { " On" } else { " Off" }
  </button>
  <div class="tuner" class.on={@filter.is_on}>
    <span class="knob" aria-hidden="true" style.left="{percent_across(@filter.note)}%">
      {notes.name(@filter.note)}
    </span>
    <Slider
      class="slider"
      track={tuner_track}
      setting={@filter.note}
      id="filter-{id.name}"
      aria-label="Filter {id.letter}’s note"
      aria-valuetext={notes.name(@filter.note)}
      on.slide={booth.tune_filter(id, value)}
    />
  </div>
}
