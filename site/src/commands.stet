// The commands that the keys run. The buttons at the top, from Dunk to "?", run them too, as do the
// clock's. The buttons for the scenes, the tools and the walruses don't come through here.
import extra/undo
import widgets/shortcuts { Command }
import ./bay
import ./gestures { Tool }
import ./pace
import ./play

pub type Action =
  | use(Tool)
  | call
  | dunk
  | roll
  | split
  | melt
  | undo
  | redo
  | pause
  | speed
  | back
  | forward
  | physics
  | units
  | help
  | cancel

pub var shows_help = false

pub live all: List<Command<Action>> = [
  Command { id: :use(:draw), label: "Draw", keys: "1" },
  Command { id: :use(:push), label: "Push", keys: "2" },
  Command { id: :use(:slice), label: "Slice", keys: "3" },
  Command { id: :use(:drop), label: "Drop", keys: "4" },
  Command { id: :call, label: "Call a walrus", keys: "w" },
  Command { id: :dunk, label: "Dunk the ice", keys: "d" },
  Command { id: :roll, label: "Roll it", keys: "r" },
  Command { id: :split, label: "Split it", keys: "s" },
  Command { id: :melt, label: "Melt it", keys: "m" },
  Command { id: :undo, label: "Undo", keys: "mod+z" },
  Command { id: :redo, label: "Redo", keys: "mod+shift+z" },
  Command { id: :pause, label: "Pause or play", keys: "k" },
  Command { id: :speed, label: "Change the speed", keys: "f" },
  Command { id: :back, label: "Back a tenth", keys: "," },
  Command { id: :forward, label: "Forward a tenth", keys: "." },
  Command { id: :physics, label: "Show the physics", keys: "p" },
  Command { id: :units, label: "Switch the units", keys: "u" },
  Command { id: :cancel, label: "Abandon a stroke", keys: "escape" },
]

pub fn run(action: Action) {
  claim action is :melt | :undo | :redo or bay.timeline.has_as_much_ice_as(old bay.timeline)

  // Switching the units changes nothing in the sea, its past, or what Undo and Redo bring back.
  claim if action is :units {
    play.units != old play.units
      and identical(bay.timeline, old bay.timeline)
      and undo.History.record never called
      and undo.History.undo never called
      and undo.History.redo never called
  }

  match action {
    :use(tool) => gestures.choose(tool)
    :call => play.call_walrus()
    :dunk => play.dunk()
    :roll => play.roll()
    :split => play.split()
    :melt => play.melt()
    :undo => play.undo_last()
    :redo => play.redo_last()
    :pause => pace.toggle_pause()
    :speed => pace.change_speed()
    :back => pace.back()
    :forward => pace.forward()
    :physics => play.toggle_physics()
    :units => play.switch_units()
    :help => @shows_help = not @shows_help
    :cancel => gestures.cancel()
  }

  play.note_use()
}
