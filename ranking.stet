// Ranks a race's crews by their adjusted times.

part of handicap

// One line of a ranking. The time is in hundredths of a second.
pub data Standing { place: Int, crew: Crew, adjusted_hundredths: Int }

// Two crews have this bow number, so a tie between them would have no fixed order.
pub data DuplicateBow { bow: Int }

DuplicateBow is Shown {
  fn text(self) -> Text { "bow {@bow} is used by more than one crew" }
}

// Ranks the crews by their rounded adjusted times. Crews that tie share a place and are listed by
// bow number, and the places that they use up are skipped, as in 1, 2, 2, 4.
pub fn rank(crews: [Crew], handicaps: Table) -> List<Standing> fails DuplicateBow | InvalidCrew {
  claim succeeds == can_be_ranked(crews, handicaps)
  claim if succeeds { is_ranking(result, crews, handicaps) }
  claim if fails DuplicateBow(repeat) { is_lowest_repeat(repeat.bow, crews) }
  claim if fails InvalidCrew(invalid) {
    crews.all_distinct(crew => crew.bow) and is_lowest_invalid(invalid, crews, handicaps)
  }

  // Working in bow order makes a refusal independent of the input's order too.
  times = in_time_order(in_bow_order(crews), handicaps)
  standings = award_places(times)
  prove identical(standings.map(standing => standing.crew), times.map(timed => timed.crew))
  standings
}

fn in_bow_order(crews: [Crew]) -> List<Crew> fails DuplicateBow {
  claim succeeds == crews.all_distinct(crew => crew.bow)
  claim if succeeds {
    is_permutation(result, crews) and result.strictly_sorted((a, b) => a.bow < b.bow)
  }

  claim if fails repeat { is_lowest_repeat(repeat.bow, crews) }

  by_bow = crews.sorted_by(crew => crew.bow)
  for at in 1..by_bow.size {
    if by_bow[at - 1].bow == by_bow[at].bow { fail DuplicateBow { bow: by_bow[at].bow } }
  }

  by_bow
}

type Timed { crew: Crew, hundredths: Int }

fn in_time_order(crews: [Crew], handicaps: Table) -> List<Timed> fails InvalidCrew {
  proved require crews.strictly_sorted((a, b) => a.bow < b.bow)
  claim succeeds == every crew in crews { can_be_adjusted(crew, handicaps) }
  claim if succeeds {
    is_permutation(result.map(timed => timed.crew), crews)
      and result.strictly_sorted((a, b) => (a.hundredths, a.crew.bow) < (b.hundredths, b.crew.bow))
      and every timed in result { is_adjusted_time(timed.hundredths, timed.crew, handicaps) }
  }

  claim if fails invalid { is_lowest_invalid(invalid, crews, handicaps) }

  var times = crews.map(crew => Timed { crew, hundredths: adjusted_hundredths(crew, handicaps) })
  spec unsorted = times
  prove identical(unsorted.map(timed => timed.crew), crews)
  times.sort_by(timed => (timed.hundredths, timed.crew.bow))
  times
}

fn award_places(times: [Timed]) -> List<Standing> {
  proved require times.sorted((a, b) => a.hundredths < b.hundredths)
  claim result.size == times.size
  claim every at, standing in result {
    standing.crew == times[at].crew
      and standing.adjusted_hundredths == times[at].hundredths
      and standing.place == 1 + times.count(other => other.hundredths < times[at].hundredths)
  }

  var standings = List<Standing>(), place = 1
  for at, timed in times {
    invariant if at == 0 { place == 1 } else { place == standings[at - 1].place }

    if at > 0 and times[at - 1].hundredths < timed.hundredths { place = at + 1 }
    standings.push(Standing { place, crew: timed.crew, adjusted_hundredths: timed.hundredths })
  }

  standings
}

pub spec fn can_be_ranked(crews: [Crew], handicaps: Table) -> Bool {
  crews.all_distinct(crew => crew.bow) and every crew in crews { can_be_adjusted(crew, handicaps) }
}

// Several crews have this bow number, and no lower one is shared.
pub spec fn is_lowest_repeat(bow: Int, crews: [Crew]) -> Bool {
  count_with_bow(crews, bow) > 1 and every crew in crews {
    if crew.bow < bow { count_with_bow(crews, crew.bow) == 1 }
  }
}

pub spec fn count_with_bow(crews: [Crew], bow: Int) -> Int { crews.count(crew => crew.bow == bow) }

// The refusal is true of one of the crews, and every crew with a lower bow number is valid.
pub spec fn is_lowest_invalid(invalid: InvalidCrew, crews: [Crew], handicaps: Table) -> Bool {
  any crew in crews { is_refusal_of(invalid, crew, handicaps) } and every crew in crews {
    if crew.bow < invalid.bow { can_be_adjusted(crew, handicaps) }
  }
}

// Every crew is listed exactly once, in order, with its own adjusted time and the place it earned.
pub spec fn is_ranking(standings: [Standing], crews: [Crew], handicaps: Table) -> Bool {
  is_permutation(standings.map(standing => standing.crew), crews)
    and standings.strictly_sorted(is_listed_before)
    and every standing in standings {
      is_adjusted_time(standing.adjusted_hundredths, standing.crew, handicaps)
        and standing.place == 1 + count_faster(standings, standing.adjusted_hundredths)
    }
}

pub spec fn is_listed_before(a: Standing, b: Standing) -> Bool {
  a.adjusted_hundredths < b.adjusted_hundredths
    or (a.adjusted_hundredths == b.adjusted_hundredths and a.crew.bow < b.crew.bow)
}

pub spec fn count_faster(standings: [Standing], hundredths: Int) -> Int {
  standings.count(standing => standing.adjusted_hundredths < hundredths)
}
