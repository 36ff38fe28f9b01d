// The buttons that save and fire cues during a show.
import ../booth
import ../play/script { LineNumber }
import ../rules/cue_run
import ../rules/notes
import ../saved_cues

fn with_number(label: Str, number: LineNumber?) -> Text {
  if number is some(it) { "{label} {it}" } else { label }
}

pub view GoBar() {
  live current = cue_run.current_line(booth.performance)
  live label = with_number("Go", booth.run.standby(booth.performance))
  live rings = booth.run.would_ring(booth.performance, booth.board)
    .map(actor => "{actor.role} at {notes.name(booth.performance.note_of(actor))}")

  <div class="go-bar">
    <button class="save" disabled={@current is none} on.click={saved_cues.save_for_current_line()}>
      {with_number("Save cue", @current)}
    </button>
    <button
      class="plain go"
      class.will-ring={not @rings.is_empty()}
      aria-label={@label}
      aria-describedby="go-warning"
      disabled={booth.run.ready(booth.performance) is none}
      on.click={booth.go()}
    >
      <b>{@label}</b>
      if not @rings.is_empty() {
        <small id="go-warning" class.many={@rings.size > 2}>
          " Will ring: {@rings.join(", ")}"
        </small>
      }
    </button>
  </div>
}
