// What the stored extensions have made of each deadline.
import ./days { Day }
import ./extension { Deadline, Grant, Target, extended_deadline }
import ./report { Report }
import ./state { State }

// Whether an extension that hasn't been revoked has this grant.
spec fn is_in_force(state: State, grant: Grant) -> Bool {
  any id: Text {
    state.extensions.row(id) is some(extension)
      and extension.revoked is none
      and extension.grants.has(grant)
  }
}

// Whether a deadline is its report's own, unless extensions that name it are later, and then the
// latest of those.
pub spec fn is_deadline_of(
  state: State,
  report: Report,
  target: Target,
  deadline: Deadline,
) -> Bool {
  Deadline { ordinary, current, .. } = deadline
  report.sets_deadline(target.span.end, ordinary)
    and (current == ordinary
      or (current > ordinary and is_in_force(state, Grant { target, until: current })))
    and every until: Day {
      if is_in_force(state, Grant { target, until }) { until <= current }
    }
}

// The grants that are in force for one report, and some companies. One extension can name a
// thousand companies, so gather these once for all that a request is about.
pub type Grants { by_target: Map<Target, List<Grant>> }

spec fn Grants.has(self, grant: Grant) -> Bool {
  @by_target.get(grant.target) is some(grants) and grants.has(grant)
}

// Whether these have each grant that's in force for that company and report, and no other for them.
pub spec fn Grants.has_all_to(self, state: State, company: Str, report: Str) -> Bool {
  opaque
  every grant: Grant {
    if grant.target.company == company and grant.target.report == report {
      @has(grant) == is_in_force(state, grant)
    }
  }
}

fn Grants.add_all(edit self, grants: [Grant]) {
  claim every grant: Grant { @has(grant) == ((old self).has(grant) or grants.has(grant)) }

  for at, added in grants {
    invariant every grant: Grant {
      @has(grant) == ((old self).has(grant) or grants[..at].has(grant))
    }

    @by_target.get_or_insert(added.target, []).push(added)
  }
}

// Whether the extension `id` hasn't been revoked, and names a deadline of that company and report.
pub spec fn extends(state: State, id: Str, company: Str, report: Str) -> Bool {
  state.extensions.row(id) is some(extension)
    and extension.revoked is none
    and extension.grants.any(each => (each.target.company, each.target.report) == (company, report))
}

// Returns the unrevoked extensions that name any of these companies and reports.
pub fn extensions_of(state: State, keys: [(Text, Text)]) -> Set<Text> {
  claim every id: Text {
    result.has(id) == any key in keys { extends(state, id, key.0, key.1) }
  }

  var ids = Set<Text>()
  for at, key in keys {
    invariant every id: Text {
      ids.has(id) == any done in keys[..at] { extends(state, id, done.0, done.1) }
    }

    ids.extend(state.extensions.all_with_key(it => it.in_force, key).keys())
  }

  ids
}

pub fn Grants.new(state: State, report: Str, companies: [Text]) -> Grants {
  claim every company in companies { result.has_all_to(state, company, report) }

  wanted = Set.of(companies)
  var found = Grants { by_target: Map() }
  ids = extensions_of(state, wanted.keys().map(company => (company, Text(report))))
  for id in ids {
    invariant every grant: Grant {
      if found.has(grant) { is_in_force(state, grant) }
    }

    invariant every done: Text {
      if state.extensions.row(done) is some(extension)
          and extension.revoked is none
          and not _rest.has(done) {
        every grant in extension.grants {
          if grant.target.report == report and wanted.has(grant.target.company) { found.has(grant) }
        }
      }
    }

    named = state.extensions.read(id, extension => {
      extension.grants.filter(
        each => each.target.report == report and wanted.has(each.target.company)
      )
    })

    found.add_all(named else panic("an index names only stored rows"))
  }

  found
}

pub fn Grants.deadline(self, report: Report, target: Target) -> Deadline {
  claim report.ordinary_deadline(target.span.end) returns _
    and result.ordinary == report.ordinary_deadline(target.span.end) <= result.current
  claim every state: State {
    if @has_all_to(state, target.company, target.report) {
      is_deadline_of(state, report, target, result)
    }
  }

  ordinary = report.ordinary_deadline(target.span.end)
  grants = @by_target.get(target)
    else return Deadline { ordinary, current: ordinary, times_extended: 0 }
  current = extended_deadline(target, ordinary, grants)
  Deadline { ordinary, current, times_extended: grants.size }
}
