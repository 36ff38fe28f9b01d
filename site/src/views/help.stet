// How to play.
import widgets/shortcuts { KeyCaps }
import ../keys
import ../play/cast { Actor }
import ../screen
import ./double_click { ShieldedDialog }

pub view Help() {
  <ShieldedDialog class="help" aria-label="How to play" on.close={screen.close(:help)}>
    <h2 tabindex="-1" autofocus>"How to play"</h2>
    <dl>
      <dt>"Be heard"</dt>
      <dd>
        "A word gets across if it stands 6 dB above all the other sounds. In a quiet hall, speech "
        "needs its fader at −6 or more, a whisper needs +5, and a shout needs −3 or less."
      </dd>
      <dt>"Don’t howl"</dt>
      <dd>
        "A microphone rings when the gain around its loop goes over 0 dB, which is the red part of "
        "its fader. The nearer the loudspeaker, the sooner it rings and the higher the note. Press "
        "its pin on the chart, and a filter takes 12 dB off that note. Pressing a ringing pin again "
        "adds another filter."
      </dd>
      <dt>"Mute the rest"</dt>
      <dd>
        "Every open microphone costs the others margin, and children in the wings will talk. Six "
        "overheard words of gossip are a scandal, which costs a star."
      </dd>
      <dt>"Save cues"</dt>
      <dd>
        "A cue holds the faders and switches for one line, but no filters. Save cues on the cue sheet "
        "before the curtain, or with Save cue during a show, and they serve all three nights. Go "
        "fires the next one. It’s on time in the gap before its line, and Go turns red if it would "
        "leave a microphone ringing."
      </dd>
      <dt>"Send your cues"</dt>
      <dd>
        "The link on the cue sheet, or in the review, takes this script and its cues to your phone or "
        "to a friend. Opening it adds them to the sheet there, and replaces none that’s already saved."
      </dd>
    </dl>
    <div class="keyboard wide-only">
      <div class="column">
        <b>"Keys"</b><span>"Mute"</span><span>"Up 3 dB"</span><span>"Down 3 dB"</span>
      </div>
      for actor in Actor.all {
        column = keys.column_of(actor)
        <div class="column actor-{actor.name}">
          <b>{actor.role}</b>
          <KeyCaps keys={column.switch}/>
          <KeyCaps keys={column.raise}/>
          <KeyCaps keys={column.lower}/>
        </div>
      }
    </div>
    <p class="wide-only">
      <KeyCaps keys="z"/>" "<KeyCaps keys="x"/>" "<KeyCaps keys="c"/>
      " switch a filter, and then the arrows tune it. "
      <KeyCaps keys="p"/>
      " pauses."
    </p>
    <p class="wide-only">
      <KeyCaps keys="v"/>
      " is Go. "
      <KeyCaps keys="m"/>
      " saves a cue for the current line. "
      <KeyCaps keys="b"/>
      " presses the pin of the worst ring."
    </p>
    <button class="primary" on.click={screen.close(:help)}>"Got it"</button>
  </ShieldedDialog>
}
