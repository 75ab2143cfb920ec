// Why two sets of records that say the same of some companies give those the same returns.
import /src/company { max_companies }
import /src/days { Span }
import /src/filing { Coverage }
import /src/records { Companies, Records }

// The companies that are in `part`, or else all those that aren't.
pub spec data Side { part: Companies, is_inside: Bool }

pub spec fn Side.has(self, code: Str) -> Bool { @part.has(code) == @is_inside }

// Whether no chain of parents leads into this side or out of it.
pub spec fn Side.is_closed(self, records: Records) -> Bool {
  every code: Text {
    every day: Int {
      if records.parent(code, day) is some(parent) { @has(parent) == @has(code) }
    }
  }
}

// Whether two sets of records say the same of the companies on this side.
pub spec fn Side.is_alike(self, one: Records, other: Records) -> Bool {
  @is_closed(one) and @is_closed(other) and every code: Text {
    if @has(code) {
      every day: Int {
        one.is_liable(code, day) == other.is_liable(code, day)
          and one.parent(code, day) == other.parent(code, day)
          and (not one.is_liable(code, day)
            or every end: Int { one.ends_part(code, end) == other.ends_part(code, end) })
      }
    }
  }
}

// If they do, then those companies have the same returns in both, whatever the rest are like.
pub proof fn returns_are_alike(side: Side, one: Records, other: Records) {
  require side.is_alike(one, other)
  claim every coverage: Coverage {
    if side.has(coverage.company) { one.has_return(coverage) == other.has_return(coverage) }
  }

  claim every code: Text {
    every span: Span {
      if side.has(code) {
        one.is_period(code, span, code) == other.is_period(code, span, code)
      }
    }
  }

  claim every filer: Text {
    every code: Text {
      every day: Int {
        if side.has(filer) {
          (one.filer(code, day) == filer) == (other.filer(code, day) == filer)
        }
      }
    }
  }

  prove every filer: Text {
    every code: Text {
      every day: Int {
        if side.has(filer) {
          (one.filer(code, day) == filer) == (other.filer(code, day) == filer)
        }
      }
    }
  } by {
    chains_are_alike(side, one, other, code, day, max_companies)

    // In neither does a company on the other side file through this one.
    chain_keeps_to_its_side(side, one, code, day, max_companies)
    chain_keeps_to_its_side(side, other, code, day, max_companies)
  }
}

proof fn chains_are_alike(
  side: Side,
  one: Records,
  other: Records,
  code: Str,
  day: Int,
  levels: Int,
) {
  require side.is_alike(one, other)
  claim if side.has(code) {
    one.has_top(code, day, levels) == other.has_top(code, day, levels)
      and one.highest_liable(code, day, levels) == other.highest_liable(code, day, levels)
  }

  decreases levels

  if levels > 0 and one.parent(code, day) is some(parent) {
    chains_are_alike(side, one, other, parent, day, levels - 1)
  }
}

pub proof fn chain_keeps_to_its_side(
  side: Side,
  records: Records,
  code: Str,
  day: Int,
  levels: Int,
) {
  require side.is_closed(records)
  claim if records.highest_liable(code, day, levels) is some(top) {
    side.has(top) == side.has(code)
  }

  decreases levels

  if levels > 0 and records.parent(code, day) is some(parent) {
    chain_keeps_to_its_side(side, records, parent, day, levels - 1)
  }
}
