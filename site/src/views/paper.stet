// The review in the school paper, beside the script as the audience heard it.
import ../play/cast { Actor }
import ../play/critic
import ../play/story { Setting }
import ../rules/cue_run { CueRun, Timing }
import ../rules/hearing { Cause }
import ../rules/review { PrintedLine, Review }

// `children` are the buttons for what to do next.
pub view Paper(written: Review, run: CueRun, children: view()) {
  <article class="paper">
    <header>
      <p class="masthead">"The School Bugle"</p>
      <p>"Theater · {written.night.title}"</p>
    </header>
    <section class="notice" aria-label="The review">
      <h2 tabindex="-1" autofocus>{critic.headline(written)}</h2>
      <StarRow stars={written.stars()}/>
      <p class="remarks">{critic.remarks(written).join(" ")}</p>
      <Figures written={written}/>
      <CueCount run={run}/>
      <div class="next">children()</div>
      <h3>"Who got across"</h3>
      <ul class="parts">
        for actor in Actor.all {
          part = written.part(actor)
          <li class="actor-{actor.name}">
            <span>{actor.role}</span>
            <span class="bar"><span style.width="{part.percent()}%"></span></span>
            <span>" {part.heard} of {part.total}"</span>
          </li>
        }
      </ul>
    </section>
    <Script written={written} run={run}/>
  </article>
}

pub view StarRow(stars: Int) {
  <span class="stars" role="img" aria-label="{stars} of 5 stars">
    {"★".repeat(stars.clamp(0, 5))}
    <span class="unearned">{"★".repeat((5 - stars).clamp(0, 5))}</span>
  </span>
}

view Figures(written: Review) {
  live count = written.dialogue()

  <dl class="figures">
    <div><dt>"{@count.heard} of {@count.total} words heard"</dt><dd>"{@count.percent()}%"</dd></div>
    <div><dt>"Time spent howling"</dt><dd>"{written.howl_seconds().to_fixed(1)} s"</dd></div>
    <div><dt>"Gossip words overheard"</dt><dd>"{written.overheard()}"</dd></div>
  </dl>
}

view CueCount(run: CueRun) {
  live verdicts = run.verdicts()
  live counts = Timing.all.map(timing => "{@verdicts.count(it => it == timing)} {timing.label}")

  if not @verdicts.is_empty() { <p class="cue-count">"Cues: {@counts.join(", ")}"</p> }
}

view Script(written: Review, run: CueRun) {
  <section class="script" aria-label="The script, as it was heard">
    <h2>{written.title}</h2>
    <ul class="legend">
      for cause in Cause.all {
        <li>
          <span class="swatch lost-{cause.name}"></span>"{written.lost_to(cause)} {cause.label}"
        </li>
      }
    </ul>
    <div class="scenes">
      for setting in Setting.all {
        <section>
          <h3>"Scene {Int(setting) + 1}: {setting.title}"</h3>
          for i, line in written.scene(setting) key i { <Speech line={line} run={run}/> }
        </section>
      }
    </div>
  </section>
}

view Speech(line: PrintedLine, run: CueRun) {
  live manner = if line.is_gossip { "overheard" } else { line.delivery.manner }

  <p class="line actor-{line.actor.name}" class.gossip={line.is_gossip}>
    <b>{line.actor.role}</b>
    <span class="said">
      if not @manner.is_empty() { <i>"({@manner}) "</i> }
      for i, printed in line.words key i {
        match printed {
          :word(text) => <span class="word">{text}</span>
          :blank(letters, cause) => <span
            class="word blank lost-{if line.is_gossip { "uncounted" } else { cause.name }}"
            role="img"
            aria-label="lost, {cause.label}"
            style.width="{F64(letters) / 2.0}em"
          ></span>
        }
        " "
      }
      if line.number is some(number)
          and run.verdict(number) is some(timing)
          and timing != :on_time {
        <span class="cue-mark">"cue {timing.label}"</span>
      }
    </span>
  </p>
}
