// The controls for starting, pausing and repeating a show.
import icons { Icon }
import ../booth
import ../cued_plays
import ../play/script { Night }
import ../records
import ../screen
import ../transitions
import ./link
import ./paper { StarRow }

table blurb_of(night: Night) -> Str {
  :rehearsal => "The stage manager talks you through it."
  :opening   => "Nerves, a noisy hall, and no help."
  :closing   => "They’ve all had far too much cake."
}

pub view Playbill() {
  <section class="panel playbill" aria-label="Playbill">
    <header>
      <h2>"Class 4 presents"</h2>
      if cued_plays.has_any {
        <button class="ghost small" on.click={screen.open(:my_plays)}>"My plays"</button>
      }
      <button class="ghost small" on.click={transitions.set_up(booth.another_play(), booth.night)}>
        <Icon name={icons.shuffle}/>
        "New script"
      </button>
    </header>
    <p class="title">{booth.performance.script.title}</p>
    <fieldset aria-label="Night">
      for night in Night.all {
        <label>
          <input
            type="radio"
            name="night"
            aria-label={night.title}
            checked={night == booth.night}
            on.change={booth.choose_night(night)}
          />
          <span class="night"><b>{night.title}</b><small>{blurb_of(night)}</small></span>
          if records.best_of(night) is some(best) {
            <span class="best">
              <StarRow stars={best.stars}/><small>"Best {best.percent}%"</small>
            </span>
          }
        </label>
      }
    </fieldset>
    <div class="actions">
      <button aria-pressed={screen.is_open(:cue_sheet)} on.click={screen.toggle(:cue_sheet)}>
        "Cue sheet"
      </button>
      <button class="primary start" autofocus on.click={transitions.begin()}>
        "Raise the curtain"
      </button>
    </div>
    <p class="fine-print">"It will squeal, so start with your volume low."</p>
  </section>
}

// This lies over the stage while nothing is happening on it.
pub view Notice() {
  match booth.phase {
    :lobby => <p class="notice premise">
      <b>"You’re on sound tonight."</b>
      " Lift the whispers, tame the shouts, mute the gossip in the wings, and don’t let it howl."
    </p>
    :paused => <div class="notice paused">
      <p><b>"Paused."</b>" The desk still works, so take your time."</p>
      <div class="row">
        <button class="primary" autofocus on.click={transitions.begin()}>"Carry on"</button>
        <button on.click={transitions.set_up(booth.play_number, booth.night)}>
          "Abandon this show"
        </button>
      </div>
    </div>
    else => {}
  }
}

pub view Encore() {
  // These buttons appear where the faders were, so a late grab at one mustn't dismiss the review.
  var is_settling = true

  task settle {
    await sleep(1s)
    @is_settling = false
  }

  if Night.all.get(Int(booth.night) + 1) is some(next) {
    <button
      class="primary"
      disabled={@is_settling}
      on.click={transitions.set_up(booth.play_number, next)}
    >
      "On to {next.title.lower_ascii()}"
    </button>
  }
  <button disabled={@is_settling} on.click={transitions.set_up(booth.play_number, booth.night)}>
    "Try it again"
  </button>
  <button disabled={@is_settling} on.click={transitions.set_up(booth.another_play(), booth.night)}>
    "New script"
  </button>
  <p class="share"><link.Permalink/></p>
}
