// The versions of the desk's rules that Undo and Redo can bring back.
import extra/undo
import ../rules/desk { Desk }
import ../rules/effect { Effect }

pub type Direction = undo | redo

// The rules after an edit, and what that edit did to the shipment. The first version has no edit.
data Version { desk: Desk, effect: Effect? }

var versions = undo.History<Version>.new()

// The effect of the edit that made the present rules.
var last_effect: Effect? = none

pub live can_undo = @versions.can_undo()
pub live can_redo = @versions.can_redo()

pub fn record(before: Desk, effect: Effect) {
  @versions.record(Version { desk: before, effect: @last_effect })
  @last_effect = effect
}

// Moves to the next version that way. It gives the rules there, and the effect that leads to them.
pub fn step(direction: Direction, present: Desk) -> (Desk, Effect)? {
  var version = Version { desk: present, effect: @last_effect }
  effect = match direction {
    :undo if @versions.undo(edit version) => @last_effect?.reversed()
    :redo if @versions.redo(edit version) => copy version.effect
    else => return none
  }

  @last_effect = version.effect
  (version.desk, effect else panic("every version but the first came from an edit"))
}

pub fn clear() {
  @versions.clear()
  @last_effect = none
}
