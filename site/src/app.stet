import icons { Icon }
import site
import ./audio/output
import ./booth
import ./stage/stage
import ./views/channels
import ./views/filters
import ./views/paper
import ./views/prompt

const config = site.Config { base: "./" }

view Page() {
  <main class="dark">
    <header class="top">
      <h1>"Sound for the School Play"</h1>
      <Volume/>
      <button
        on.click={
          output.wake()
          booth.raise_curtain()
        }
      >
        "Raise the curtain"
      </button>
    </header>
    if booth.phase is :reviewed(written) {
      <paper.Paper written={written}>
        <button on.click={booth.set_up(booth.play_number, booth.night)}>"Try it again"</button>
      </paper.Paper>
    } else {
      <div class="house"><stage.Stage/><prompt.PromptBook/></div>
      <div class="desk"><channels.Channels/><filters.Filters/></div>
    }
  </main>
}

view Volume() {
  if output.is_unavailable {
    <p class="no-sound" role="status">
      "This browser won’t play the sound, but you can mix by sight."
    </p>
  } else {
    <div class="volume">
      <Icon name={if output.volume_percent == 0 { icons.volume_x } else { icons.volume_2 }}/>
      <input
        type="range"
        aria-label="Your volume"
        min="0"
        max="100"
        value={output.volume_percent}
        on.input={output.set_volume(value)}
      />
    </div>
  }
}
