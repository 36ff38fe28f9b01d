// The buttons that save and fire cues during a show.
import ../booth
import ../play/script { LineNumber }
import ../rules/cue_run

fn with_number(label: Str, number: LineNumber?) -> Text {
  if number is some(it) { "{label} {it}" } else { label }
}

pub view GoBar() {
  live current = cue_run.current_line(booth.performance)
  live standby = booth.run.standby(booth.performance)

  <div class="go-bar">
    <button class="save" disabled={@current is none} on.click={booth.save_current_cue()}>
      {with_number("Save cue", @current)}
    </button>
    <button
      class="plain go"
      disabled={booth.run.ready(booth.performance) is none}
      on.click={booth.go()}
    >
      <b>{with_number("Go", @standby)}</b>
    </button>
  </div>
}
