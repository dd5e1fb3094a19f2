// Makes a table that ignores capitals when it matches a crew's labels with a row's.

part of handicap

// Two rows are for the same crews once capitals are ignored, and give them different handicaps.
pub data ConflictingSpellings { scope: Scope, other: Scope }

ConflictingSpellings is Shown {
  fn text(self) -> Text {
    "{@scope} and {@other} differ only in capitals, but have different handicaps"
  }
}

// Returns a table with the same handicaps and length, which reads a to z as A to Z when it matches
// labels. Rows that then conflict are refused, since choosing one would be a guess.
pub fn Table.ignoring_capitals(self) -> Table fails ConflictingSpellings {
  claim fails == any a: Scope, b: Scope { @has_conflicting_spellings(a, b) }
  claim if fails bad { @has_conflicting_spellings(bad.scope, bad.other) }
  claim if succeeds {
    not result.compares_exactly() and result.has_same_handicaps(self)
  }

  claim if succeeds { result.finds_the_least_spellings() }

  var spellings = Map<Scope, Scope>()
  for scope, parts in @parts {
    invariant every key, kept in spellings { @parts.has(kept) and in_capitals(kept) == key }
    invariant every done, done_parts in @parts {
      if not _rest.has(done) {
        spellings.get(in_capitals(done)) is some(kept)
          and @parts.get(kept) == done_parts
          and spelling_sort_key(kept) <= spelling_sort_key(done)
      }
    }

    key = in_capitals(scope)
    if spellings.get(key) is some(kept) {
      if @parts[kept] != parts { fail ConflictingSpellings { scope: kept, other: scope } }

      // The spelling with a capital where they first differ is kept, so that what's read back
      // doesn't depend on the rows' order.
      if spelling_sort_key(kept) < spelling_sort_key(scope) { continue }
    }

    spellings[key] = scope
  }

  Table { ..self, matching: :ignoring_capitals(spellings) }
}

internal fn in_capitals(scope: Scope) -> Scope {
  match scope {
    :pair(category, boat_class) => :pair(category.upper_ascii(), boat_class.upper_ascii())
    :category(category) => :category(category.upper_ascii())
    :boat_class(boat_class) => :boat_class(boat_class.upper_ascii())
  }
}

// Orders the spellings of one scope. Text is compared by its bytes, and A to Z come before a to z,
// so the least spelling is the one with a capital where they first differ: Mixed, mIXED, mixed.
fn spelling_sort_key(scope: Scope) -> (Str, Str) {
  match scope {
    :pair(category, boat_class) => (category, boat_class)
    :category(category) => (category, "")
    :boat_class(boat_class) => ("", boat_class)
  }
}

pub spec fn Table.has_conflicting_spellings(self, a: Scope, b: Scope) -> Bool {
  in_capitals(a) == in_capitals(b)
    and @row_spelled_exactly(a) is some(a_row)
    and @row_spelled_exactly(b) is some(b_row)
    and a_row != Row { ..b_row, scope: a }
}

pub spec fn Table.has_same_handicaps(self, other: Table) -> Bool {
  @length == other.length and identical(@parts, other.parts)
}

// The rows that differ only in capitals have the same numbers, and the one that's found has the
// least spelling of them, by `spelling_sort_key`. Nothing else is found.
pub spec fn Table.finds_the_least_spellings(self) -> Bool {
  @matching is :ignoring_capitals(spellings)
    and every key, kept in spellings { @parts.has(kept) and in_capitals(kept) == key }
    and every scope, parts in @parts {
      spellings.get(in_capitals(scope)) is some(kept)
        and @parts.get(kept) == parts
        and spelling_sort_key(kept) <= spelling_sort_key(scope)
    }
}
