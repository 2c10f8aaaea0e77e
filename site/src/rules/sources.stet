// Where a shipment's route and handovers came from. Their values don't tell Undo that, since she
// may pick the same one again, and another shipment may have the same.
import json { Json }

// An edit to the desk puts a `mark` on each source that has none, and a new choice starts without
// one. With no record, as in a shipment that an earlier version saved, the choice counts as hers.
pub data Source { is_by_term: Bool = false, mark: Int? = none }

pub data Sources { route: Source = Source {}, cost: Source = Source {}, risk: Source = Source {} }

pub Source is Json
pub Sources is Json

// Whether this is the very choice that an edit found.
pub fn Source.is_still(self, found: Source) -> Bool { @mark is not none and @mark == found.mark }

fn Source.marked(self, mark: Int) -> Source { Source { ..self, mark: @mark else mark } }

pub fn Sources.marked(self, mark: Int) -> Sources {
  Sources { route: @route.marked(mark), cost: @cost.marked(mark), risk: @risk.marked(mark) }
}

pub fn Sources.after_term(self) -> Sources {
  Sources { ..self, cost: Source { is_by_term: true }, risk: Source { is_by_term: true } }
}
