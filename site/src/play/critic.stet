// What the school paper's critic makes of a show. Each remark follows from the review's figures.
import ../rules/hearing { Cause }
import ../rules/review { Review, Stars }
import ./cast { Actor }

table headline_for(stars: Stars) -> Str {
  5    => "A Triumph, and We Heard It"
  4    => "Play Almost Entirely Audible"
  3    => "Parents Get the Gist"
  2    => "Plot Remains a Mystery"
  1    => "Lovely Costumes, Say Parents"
  else => "Bold Experiment in Mime"
}

pub fn headline(written: Review) -> Str {
  // It says how much of the script was heard, whatever else was.
  claim result == headline_for(written.dialogue().shares_reached())

  headline_for(written.stars_for_words())
}

table complaint_about(cause: Cause) -> Str {
  :too_quiet  => "Much of what we missed was simply too quiet, though the lips moved beautifully."
  :gossip     => "Our chief difficulty was a second play, going on in the wings."
  :feedback   => "The loudspeakers had a large singing part, which was not in the program."
  :distortion => "The shouting arrived as a sort of gravel."
}

fn what_else_was_heard(written: Review) -> Str {
  if written.howl_ticks > 0 { return "So did the howling." }
  if written.overheard() > 0 { return "So did some from the wings." }
  "Nobody noticed the sound, which is the highest praise."
}

pub fn remarks(written: Review) -> List<Text> {
  var said = List<Text>()
  if written.dialogue().percent() == 100 {
    said.push("Every word reached the back row. {what_else_was_heard(written)}")
  } else {
    cause = Cause.all.max_by(it => written.lost_to(it)) else panic("there are causes")
    said.push(complaint_about(cause))
    unluckiest = Actor.all.min_by(it => written.part(it).percent()) else panic("there's a cast")
    part = written.part(unluckiest)
    heard = if part.heard == 0 { "none" } else { "{part.heard}" }
    said.push(
      "{unluckiest.child}, as the {unluckiest.role}, learned {part.total} words, of which we heard {heard}."
    )
  }

  if written.is_scandal() {
    said.push("What came from the wings is now before the school board. A scandal costs a star.")
  }

  said
}
