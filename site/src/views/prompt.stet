// The prompt book, which follows the script and shows how it's coming across.
import ../booth
import ../play/lines { Line }
import ../play/story { Setting }
import ../rules/hearing { clear_lead }
import ../rules/progress
import ./go

const lines_shown = 6

// The ends of the gauge, as the decibels by which a voice leads the other sounds.
const lowest_lead = -6.0
const highest_lead = 24.0

pub view PromptBook() {
  live setting = booth.performance.script.setting_at(booth.performance.tick)
  live coming = progress.lines_to_come(booth.performance, lines_shown)
  live count = progress.count_so_far(booth.performance)
  live percent_done = booth.performance.tick * 100 / booth.performance.script.length

  <section class="panel prompt" aria-label="Prompt book">
    <header>
      <h2>"{Int(@setting) + 1}/{Setting.all.size} {@setting.title}"</h2>
      <p class="count">"{@count.heard} of {@count.total} heard"</p>
    </header>
    <div class="progress"><div style.width="{@percent_done}%"></div></div>
    <ol>
      for line in @coming key line.start { <Entry line={line}/> }
    </ol>
    <Clarity/>
    <go.GoBar/>
  </section>
}

view Entry(line: Line) {
  live has_begun = line.start <= booth.performance.tick
  live number = booth.performance.script.number_of(line)

  <li class="entry actor-{line.actor.name}" class.begun={@has_begun}>
    <p class="who">
      <b>"{line.actor.microphone_number()} {line.actor.role}"</b>
      if @number is some(it) and booth.run.sheet.cue(it) is not none {
        is_fired = booth.run.status(it) != :waiting
        <span class="cue-mark" class.fired={is_fired}>
          "Cue {it}{if is_fired { " ✓" } else { "" }}"
        </span>
      }
      if @has_begun and line.delivery != line.direction {
        <em class="surprise">
          if line.delivery == :speech {
            "just talking instead!"
          } else {
            "{line.delivery.manner} instead!"
          }
        </em>
      } else if line.direction != :speech {
        <em class="direction-{line.direction.name}">{line.direction.manner}</em>
      }
    </p>
    <p class="words">
      for word in line.words key word.start {
        <span class={progress.fate_of(word, booth.performance.tick).name}>{word.text}</span>
        " "
      }
    </p>
  </li>
}

fn gauge_percent(lead: F64) -> F64 {
  decibels_per_percent = (highest_lead - lowest_lead) / 100.0
  ((lead - lowest_lead) / decibels_per_percent).clamp(0.0, 100.0).round()
}

view Clarity() {
  live reception = progress.latest_reception(booth.performance)
  live lead = @reception?.lead() else lowest_lead
  live is_heard = @reception?.is_heard() else false

  <div class="clarity" class.clear={@is_heard}>
    <p class="verdict">
      if @reception is some(it) {
        <b>
          if @is_heard { "Heard" } else { "Lost: {it.cause().label}" }
        </b>
        <span>
          " {@lead.abs().to_fixed(1)} dB {if @lead < 0.0 { "below" } else { "above" }} the rest"
        </span>
      } else {
        <span>"Words need {clear_lead.to_fixed(0)} dB over the other sounds"</span>
      }
    </p>
    <div class="gauge" style.--clear-mark="{gauge_percent(clear_lead)}%">
      <div style.width="{gauge_percent(@lead)}%"></div>
    </div>
  </div>
}
