// Working the desk from the keyboard. Each actor has a column of keys, as they have a strip.
import widgets/shortcuts { Command, Keys }
import ./booth
import ./play/cast { Actor }
import ./rules/desk { FilterId, key_step }
import ./saved_cues
import ./transitions

type Action =
  | switch(Actor)
  | raise(Actor)
  | lower(Actor)
  | filter(FilterId)
  | worst_pin
  | go
  | save_cue
  | pause

pub data Column { switch: Keys, raise: Keys, lower: Keys }

pub table column_of(actor: Actor) -> Column {
  :narrator => Column { switch: "1", raise: "q", lower: "a" }
  :queen    => Column { switch: "2", raise: "w", lower: "s" }
  :knight   => Column { switch: "3", raise: "e", lower: "d" }
  :wizard   => Column { switch: "4", raise: "r", lower: "f" }
  :dragon   => Column { switch: "5", raise: "t", lower: "g" }
  :tree     => Column { switch: "6", raise: "y", lower: "h" }
}

fn all_commands() -> List<Command<Action>> {
  var all: List<Command<Action>> = [
    Command { id: :pause, label: "Pause", keys: "p" },
    Command { id: :worst_pin, label: "Press the worst ring’s pin", keys: "b" },
    Command { id: :go, label: "Go", keys: "v" },
    Command { id: :save_cue, label: "Save a cue", keys: "m" },
  ]

  for actor in Actor.all {
    column = column_of(actor)
    all.push(Command { id: :switch(actor), label: "Mute the {actor.role}", keys: column.switch })
    all.push(Command { id: :raise(actor), label: "Raise the {actor.role}", keys: column.raise })
    all.push(Command { id: :lower(actor), label: "Lower the {actor.role}", keys: column.lower })
  }

  for id in FilterId.all {
    all.push(Command { id: :filter(id), label: "Filter {id.letter}", keys: id.name })
  }

  all
}

live commands = if booth.phase is :reviewed(_) { [] } else { all_commands() }
var listener = shortcuts.Listener()

pub fn press(event: KeyEvent) {
  wanted = @listener.press(event, @commands) else return

  // A key that's held goes on sliding a fader, but mustn't make a switch flutter.
  if event.repeat and wanted is not :raise(_) | :lower(_) { return }
  match wanted {
    :switch(actor) => booth.toggle_mute(actor)
    :raise(actor) => booth.set_fader(actor, booth.board.channel(actor).fader + key_step)
    :lower(actor) => booth.set_fader(actor, booth.board.channel(actor).fader - key_step)
    :filter(id) => {
      booth.toggle_filter(id)
      Window.focus("filter-{id.name}")
    }
    :worst_pin => booth.press_worst_pin()
    :go => booth.go()
    :save_cue => saved_cues.save_for_current_line()
    :pause => if booth.phase == :paused { transitions.begin() } else { booth.pause() }
  }
}
