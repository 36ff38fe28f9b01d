// What's drawn over the stage to show the sound: speech bubbles, and captions.
import ../booth
import ../play/cast { Actor }
import ../play/lines { Line }
import ../rules/advice
import ../rules/progress

// `across` and `down` are where the actor's head is, in percent of the picture.
pub view Bubble(actor: Actor, across: F64, down: F64) {
  live line: Line? = booth.performance.script.line_of(actor, booth.performance.tick)

  // The bubble slides sideways to stay in the picture, and its tail stays over the actor.
  <div class="anchor" style.left="{across}%" style.top="{down}%" aria-hidden="true">
    if @line is some(said) {
      <p
        class="bubble {said.delivery.name}"
        class.gossip={said.is_gossip}
        class.private={not booth.board.channel(actor).is_open()}
        style.translate="{-across.clamp(8.0, 92.0)}%"
      >
        for word in said.words key word.start {
          <span class={progress.fate_of(word, booth.performance.tick).name}>{word.text}</span>
          " "
        }
      </p>
    }
  </div>
}

pub view Captions() {
  live noise = booth.performance.script.noise_at(booth.performance.tick)
  live tip = advice.most_pressing(booth.performance, booth.board, booth.run)

  if booth.phase != :lobby {
    if @noise is some(it) { <p class="caption">"[{it.caption}]"</p> }
    <p class="advice" role="status">
      if booth.night == :rehearsal and @tip is some(it) {
        <span><b>"Stage manager: "</b>{it.sentence()}</span>
      }
    </p>
  }
}
