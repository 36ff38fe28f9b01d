// The link that takes this play, and the cues on its sheet, to another browser.
import ../address
import ../booth
import ../opened_link
import ../play/script { LineNumber }
import ../saved_cues

pub view Permalink() {
  live count = saved_cues.sheet.count()
  live cues = if @count == 0 { "" } else { " and its {@count.with_noun("cue", "cues")}" }

  <a class="permalink" href={address.link_to(booth.play_number, saved_cues.sheet)} target="_blank">
    "A link to this script{@cues}, for a friend"
  </a>
}

// Says what became of the cues in the link that opened this play.
pub view Receipt() {
  received = opened_link.received else return

  <div class="receipt" role="status">
    match received {
      :damaged => <p class="warning">"The cues in this link are damaged"</p>
      :cues(sent, _) => {
        <p>"{sent.count().with_noun("cue", "cues")} came with this link"</p>
        if not opened_link.kept_lines.is_empty() {
          <div class="clash">
            <p class="warning">{clash_notice(opened_link.kept_lines)}</p>
            <button class="small" on.click={opened_link.use_its_cues()}>
              "Use the link’s cues"
            </button>
          </div>
        }
      }
    }
  </div>
}

fn clash_notice(clashes: [LineNumber]) -> Text {
  numbers = clashes.map(number => "{number}").join(", ")
  kept = if clashes.size == 1 { "cue {numbers} was" } else { "cues {numbers} were" }
  "Your own {kept} kept."
}
