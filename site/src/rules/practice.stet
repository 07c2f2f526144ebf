// Practice is the one thing that outlasts a day. It makes signs cheaper and quicker to write.
import json { Json }
import ./kinds { Kind }
import ./units { ml }

// After this many signs of a kind, half of all that can be saved on it has been.
const halfway = 60
const first_stroke_effort = 36

pub type Count = Int where it >= 0

// The counts are private, and nothing in this file lowers one.
pub type Practice { counts: Map<Kind, Count> = Map() }

pub Practice is Json

pub fn Practice.new() -> Practice {
  claim every kind: Kind { result.count(kind) == 0 }

  Practice {}
}

pub fn Practice.count(self, kind: Kind) -> Count { @counts.get(kind) else 0 }

pub fn Practice.total(self) -> Int { Kind.all.sum(kind => @count(kind)) }

pub fn Practice.knows(self, kind: Kind) -> Bool { @total() >= kind.learned_at }

pub fn Practice.record(edit self, finished: Kind) {
  claim @count(finished) == old @count(finished) + 1
  claim every kind: Kind { kind == finished or @count(kind) == (old self).count(kind) }

  @counts[finished] = @count(finished) + 1
}

pub fn Practice.record_all(edit self, finished: [Kind]) {
  claim every kind: Kind {
    @count(kind) == (old self).count(kind) + finished.count(other => other == kind)
  }

  claim if finished.is_empty() { identical(self, old self) }

  for kind in finished { @record(kind) }
}

pub fn Practice.raise_to(edit self, kind: Kind, count: Count) {
  @counts[kind] = max(@count(kind), count)
}

// Takes on any count that's higher in `other`.
pub fn Practice.catch_up(edit self, other: Practice) {
  claim every kind: Kind {
    @count(kind) == max((old self).count(kind), other.count(kind))
  }

  for kind in Kind.all { @raise_to(kind, other.count(kind)) }
}

// The water that the next sign of this kind takes.
pub fn Practice.cost(self, kind: Kind) -> Int {
  claim 0 < result <= kind.first_ml * ml
  claim never panics

  eased(kind.first_ml * ml, @count(kind))
}

// The work in each stroke of the next sign of this kind.
pub fn Practice.stroke_effort(self, kind: Kind) -> Int { eased(first_stroke_effort, @count(kind)) }

// Falls from `first` toward a third of it, quickly at the start and ever more slowly.
fn eased(first: Count, count: Count) -> Int {
  least = first / 3
  spread = (first - least) * halfway

  // The division would give 0 here anyway, and the largest counts would overflow its sum.
  if count >= spread { return least }
  least + spread / (halfway + count)
}

// Beyond a few thousand signs, one more saves less than the microliter that water is counted in.
pub proof fn practice_pays(before: Practice, after: Practice, kind: Kind) {
  require before.count(kind) < after.count(kind)
  claim after.cost(kind) <= before.cost(kind)
  claim after.stroke_effort(kind) <= before.stroke_effort(kind)
  claim if before.count(kind) < 4000 { after.cost(kind) < before.cost(kind) }
}
