// Whose amendments a list has.
import ./amendment { Progress }
import ./days { Day }
import ./group_amendments { filings_to_amend }
import ./state { State }
import ./succession { answered_for_by }

// A company's list has the amendments of the `clients` that it answers for, and the open ones that
// have any of those as a member. `as_member` has the ids of the filings that the latter amend.
pub type AmendmentScope = office | company(clients: Set<Text>, as_member: Set<Text>)

// It's for a list of the amendments with this status, and is the whole office if `company` is none.
pub fn AmendmentScope.new(
  state: State,
  company: Text?,
  status: Progress,
  today: Day,
) -> AmendmentScope {
  clients = answered_for_by(state, company else return :office, today)
  as_member = if status is :open { filings_to_amend(state, clients, today) } else { Set<Text>() }
  :company(clients, as_member)
}

// Whether the list has an amendment of the filing with this id and filer.
pub fn AmendmentScope.has(self, filing: Str, filer: Str) -> Bool {
  :company(clients, as_member) = self else return true
  clients.has(filer) or as_member.has(filing)
}
