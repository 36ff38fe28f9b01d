// The list of plays that have cues, from which any of them can be opened.
import ../booth
import ../play/playwright
import ../screen
import ./double_click { ShieldedDialog }

pub view MyPlays() {
  <ShieldedDialog class="plays" aria-label="My plays" on.close={screen.close(:my_plays)}>
    <header>
      <h2 tabindex="-1" autofocus>"My plays"</h2>
      <button on.click={screen.close(:my_plays)}>"Close"</button>
    </header>
    if booth.my_plays.is_empty() { <p>"No play has a cue now."</p> }
    <ul>
      for play in booth.my_plays {
        <li>
          <button class="plain" on.click={booth.open_play(play.number)}>
            <b>{playwright.title_of(play.number)}</b>
            <small>
              <span class="number">"Play {play.number}"</span>
              " · {play.cue_count.with_noun("cue", "cues")}"
            </small>
          </button>
        </li>
      }
    </ul>
  </ShieldedDialog>
}
