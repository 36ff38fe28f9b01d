import icons { Icon }
import site
import ./audio/output
import ./booth
import ./cue_store
import ./keys
import ./opened_link
import ./records
import ./rules/cue_run { CueRun }
import ./saved_cues
import ./screen
import ./stage/stage
import ./transitions
import ./views/channels
import ./views/double_click
import ./views/filters
import ./views/front_of_house
import ./views/go
import ./views/help
import ./views/link
import ./views/my_plays
import ./views/paper
import ./views/prompt
import ./views/sheet
import ./views/taps

const config = site.Config { base: "./" }

// No cue fires by itself, and none changes unless someone saves or deletes it. Opening a link
// only adds cues.
claim never uses booth.go except [keys.press, go.GoBar]
claim never uses CueRun.go except [booth.go]
claim never uses CueRun.save except [saved_cues.save_for_current_line]
claim never uses cue_store.put except [keys.press, go.GoBar, sheet.CueSheet, cue_store.add]
claim never uses cue_store.add except [opened_link.receive]
claim never uses cue_store.replace_with except [link.Receipt]
claim never uses Storage.set except [cue_store.put, cue_store.add, records.enter]

// The play never changes without its sheet.
claim never uses booth.reset except [transitions.set_up]

view Page() {
  <main
    class="dark"
    class.in-show={booth.is_show_on}
    on.keydown={keys.press(event)}
    on.pointerup={double_click.remember_press(event)}
  >
    <header class="top">
      <h1>"Sound for the School Play"</h1>
      <Volume/>
      <button class="ghost" aria-label="How to play" on.click={transitions.open_help()}>
        <Icon name={icons.circle_help}/>
        <span class="wide-only">"How to play"</span>
      </button>
      // It keeps its place during a pause, so that nothing slides under the pointer.
      if booth.is_show_on {
        <button aria-label="Pause" disabled={booth.phase == :paused} on.click={booth.pause()}>
          <Icon name={icons.pause}/>
          <span class="wide-only">"Pause"</span>
        </button>
      }
    </header>
    if booth.phase is :reviewed(written) {
      <paper.Paper written={written} run={booth.run}><front_of_house.Encore/></paper.Paper>
    } else {
      <p class="turn-the-phone">
        "Turn your phone upright, or make the window taller, to reach the desk."
      </p>
      <div class="house">
        if screen.is_open(:cue_sheet) {
          <sheet.CueSheet/>
        } else {
          <stage.Stage><front_of_house.Notice/></stage.Stage>
        }
        if booth.phase == :lobby { <front_of_house.Playbill/> } else { <prompt.PromptBook/> }
      </div>
      <div class="desk"><channels.Channels/><filters.Filters/></div>
    }
    // One dialog is drawn at a time, and has its own Shield in place of the page's.
    if screen.is_open(:help) {
      <help.Help/>
    } else if screen.is_open(:my_plays) {
      <my_plays.MyPlays/>
    } else {
      <double_click.Shield/>
    }
  </main>
}

view Volume() {
  if output.is_unavailable {
    <p class="no-sound" role="status">
      "This browser won’t play the sound, but you can mix by sight."
    </p>
  } else {
    <div class="volume">
      <Icon name={if output.volume_percent == 0 { icons.volume_x } else { icons.volume_2 }}/>
      <input
        type="range"
        aria-label="Your volume"
        min="0"
        max="100"
        value={output.volume_percent}
        on.input={output.set_volume(value)}
      />
    </div>
  }
}
