// The cue sheet, where cues are saved, loaded and deleted before the curtain rises.
import fields
import extra/data_table
import ../booth
import ../cue_store
import ../play/cast { Actor }
import ../play/script { LineNumber, Script }
import ../rules/cue_sheet { Cue }
import ../rules/hearing { Delivery }
import ../saved_cues
import ./channels { fader_text }
import ./link

// A row has only what's written in the script, so it can't give away a surprise.
data Row { number: LineNumber, speaker: Actor, direction: Delivery, words: Text }
Row is fields.Fields

fn rows_of(play: Script) -> List<Row> {
  play.lines.filter_map(line => Row {
    number: try play.number_of(line),
    speaker: line.actor,
    direction: line.direction,
    words: line.words.map(word => word.text).join(" "),
  })
}

pub view CueSheet() {
  live columns = [
    data_table.column("number", "Line", sortable: false),
    data_table.column("speaker", "Speaker", sortable: false),
    data_table.column("words", "Words", sortable: false),
    data_table.column("cue", "Cue", sortable: false, has_data: false),
    data_table.actions_column("Save, load or delete"),
  ]
  live table = data_table.table(rows_of(booth.performance.script), row => "{row.number}", @columns)

  <section class="panel sheet" aria-label="Cue sheet">
    <header>
      <h2>"Cue sheet"</h2>
      <p role="status" class.refused={cue_store.has_refused}>
        if cue_store.has_refused {
          "This browser won’t keep cues once you leave."
        } else {
          "Set the desk for a line, and press Save"
        }
      </p>
    </header>
    <link.Receipt/>
    <data_table.Table table={@table} label="Lines and their cues" cards={false} class="lines">
      view cell(row, field) {
        match field {
          "number" => <span class="line-number">"{row.number}"</span>
          "speaker" => <span class="speaker actor-{row.speaker.name}">
            <b>{row.speaker.role}</b>
            if row.direction != :speech { " " <i>"({row.direction.manner})"</i> }
          </span>
          "words" => <span class="words">{row.words}</span>
          "cue" => if saved_cues.sheet.cue(row.number) is some(cue) {
            <Levels cue={cue}/>
          }
          else => <Buttons number={row.number}/>
        }
      }
    </data_table.Table>
    <p class="share"><link.Permalink/></p>
  </section>
}

view Levels(cue: Cue) {
  live open = Actor.all.filter(actor => cue.channels[Int(actor)].is_open())

  <span class="levels">
    if @open.is_empty() { "All closed" }
    for i, actor in @open key i {
      if i > 0 { ", " }
      <span>"{actor.role} {fader_text(cue.channels[Int(actor)].fader)}"</span>
    }
  </span>
}

view Buttons(number: LineNumber) {
  <div class="buttons">
    <button class="small" aria-label="Save cue {number}" on.click={saved_cues.save(number)}>
      "Save"
    </button>
    if saved_cues.sheet.cue(number) is not none {
      <button class="small" aria-label="Load cue {number}" on.click={saved_cues.load(number)}>
        "Load"
      </button>
      <button class="small" aria-label="Delete cue {number}" on.click={saved_cues.delete(number)}>
        "Delete"
      </button>
    }
  </div>
}
