import icons { Icon }
import site
import ./audio/output
import ./booth
import ./stage/stage
import ./views/channels
import ./views/filters
import ./views/front_of_house
import ./views/paper
import ./views/prompt

const config = site.Config { base: "./" }

view Page() {
  <main class="dark">
    <header class="top">
      <h1>"Sound for the School Play"</h1>
      <Volume/>
      if booth.phase == :playing {
        <button on.click={booth.pause()}><Icon name={icons.pause}/>"Pause"</button>
      }
    </header>
    if booth.phase is :reviewed(written) {
      <paper.Paper written={written}><front_of_house.Encore/></paper.Paper>
    } else {
      <div class="house">
        <stage.Stage><front_of_house.Notice/></stage.Stage>
        if booth.phase == :lobby { <front_of_house.Playbill/> } else { <prompt.PromptBook/> }
      </div>
      <div class="desk"><channels.Channels/><filters.Filters/></div>
    }
  </main>
}

view Volume() {
  if output.is_unavailable {
    <p class="no-sound" role="status">
      "This browser won’t play the sound, but you can mix by sight."
    </p>
  } else {
    <div class="volume">
      <Icon name={if output.volume_percent == 0 { icons.volume_x } else { icons.volume_2 }}/>
      <input
        type="range"
        aria-label="Your volume"
        min="0"
        max="100"
        value={output.volume_percent}
        on.input={output.set_volume(value)}
      />
    </div>
  }
}
