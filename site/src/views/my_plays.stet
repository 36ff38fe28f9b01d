// The list of plays that have cues, from which any of them can be opened.
import ../cued_plays
import ../play/playwright
import ../screen
import ../transitions
import ./double_click { ShieldedDialog }

pub view MyPlays() {
  <ShieldedDialog class="plays" aria-label="My plays" on.close={screen.close(:my_plays)}>
    <header>
      <h2 tabindex="-1" autofocus>"My plays"</h2>
      <button on.click={screen.close(:my_plays)}>"Close"</button>
    </header>
    if cued_plays.listed.is_empty() { <p>"No play has a cue now."</p> }
    <ul>
      for play in cued_plays.listed {
        <li>
          <button class="plain" on.click={transitions.choose_from_my_plays(play.play_number)}>
            <b>{playwright.title_of(play.play_number)}</b>
            <small>
              <span class="number">"Play {play.play_number}"</span>
              " · {play.cue_count.with_noun("cue", "cues")}"
            </small>
          </button>
        </li>
      }
    </ul>
  </ShieldedDialog>
}
