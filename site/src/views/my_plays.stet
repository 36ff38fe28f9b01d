// The list of plays that have cues, from which any of them can be opened.
import widgets/dialog
import ../booth { CuedPlay }
import ../play/playwright
import ./double_click

pub view MyPlays(plays: List<CuedPlay>) {
  <dialog.Dialog class="plays" aria-label="My plays" on.close={booth.close_my_plays()}>
    <header>
      <h2 tabindex="-1" autofocus>"My plays"</h2>
      <button on.click={booth.close_my_plays()}>"Close"</button>
    </header>
    if plays.is_empty() { <p>"No play has a cue now."</p> }
    <ul>
      for play in plays {
        <li>
          <button class="plain" on.click={booth.open_play(play.number)}>
            <b>{playwright.title_of(play.number)}</b>
            <small>
              <span class="number">"Play {play.number}"</span>
              " · {play.cue_count.with_noun("cue", "cues")}"
            </small>
          </button>
        </li>
      }
    </ul>
    <double_click.Shield shows_help={false}/>
  </dialog.Dialog>
}
