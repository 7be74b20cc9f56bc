// The two kinds of plane.
import json { Json }

// An allowance is counted in jets, and `halves` is how much of it one plane takes up.
pub table Kind | seats: Int | halves: Int {
  jet          | 24         | 2
  commuter     | 10         | 1
}

Kind is Json

pub fn Kind.other(self) -> Kind {
  if self == :jet { :commuter } else { :jet }
}

// How many planes of this kind change hands in a trade or a swap.
pub fn Kind.per_trade(self) -> Int {
  if self == :jet { 1 } else { 2 }
}

// How many planes there are of each kind.
pub data Mix { jets: Int = 0, commuters: Int = 0 }

pub fn Mix.count(self, kind: Kind) -> Int {
  if kind == :jet { @jets } else { @commuters }
}

pub fn Mix.total(self) -> Int { @jets + @commuters }

pub fn Mix.seats(self) -> Int { @jets * Kind.jet.seats + @commuters * Kind.commuter.seats }

pub fn Mix.add(edit self, kind: Kind, planes: Int) {
  if kind == :jet { @jets += planes } else { @commuters += planes }
}
