// The link that takes this play, and the cues on its sheet, to another browser.
import ../booth
import ../rules/cue_link

pub view Permalink() {
  live count = booth.sheet.count()
  live cues = if @count == 0 { "" } else { " and its {@count.with_noun("cue", "cues")}" }

  <a class="permalink" href={cue_link.address(booth.play_number, booth.sheet)} target="_blank">
    "A link to this script{@cues}, for a friend"
  </a>
}
