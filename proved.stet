// The rules that compare several calls. This file is only here for its proofs.
import ./handicap { Crew, Table, adjusted_hundredths }

spec fn same_category_and_class(a: Crew, b: Crew) -> Bool {
  a.category == b.category and a.boat_class == b.boat_class
}

pub proof fn faster_is_never_adjusted_slower(faster: Crew, slower: Crew, handicaps: Table) {
  require same_category_and_class(faster, slower), faster.raw_ms <= slower.raw_ms

  claim if adjusted_hundredths(faster, handicaps) returns time {
    time <= adjusted_hundredths(slower, handicaps)
  }
}
