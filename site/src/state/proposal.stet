// The question that the clerk is asked before all of the desk's rules are replaced.
import widgets/toasts
import ../rules/desk { Desk }
import ../rules/sample { sample_desk }
import ./edits
import ./store

// Rules to take the place of all of the desk's. They're either a file's or the samples.
pub data Replacement { desk: Desk, is_from_file: Bool }

// The replacement that she's being asked about.
pub var pending: Replacement? = none

// Replaces the rules at once if nothing would be lost, and otherwise leaves that to the clerk.
pub fn propose(replacement: Replacement) {
  if store.catch_up() and (store.rules == sample_desk() or store.rules == replacement.desk) {
    edits.replace_rules(replacement.desk)
    announce(replacement)
  } else {
    @pending = replacement
  }
}

pub fn accept() {
  replacement = @pending.take() else return
  if store.catch_up() {
    edits.replace_rules(replacement.desk)
  } else if not edits.replace_unreadable(replacement.desk) {
    toasts.show("This browser wouldn't save the new rules, so nothing was changed.", kind: :error)
    return
  }

  announce(replacement)
}

pub fn cancel() { @pending = none }

fn announce(replacement: Replacement) {
  if replacement.is_from_file {
    toasts.show("Loaded the rules from that file.", kind: :success)
  }
}
