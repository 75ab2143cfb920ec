// Finds the extended deadlines that have lapsed, because their periods were reshaped.
import ./records { Companies, applies }
import ./state { State }

// Whether the extension `id` isn't revoked, and has a deadline that has lapsed since the companies
// were as `earlier`.
pub spec fn has_lapsed_since(earlier: Companies, state: State, id: Str) -> Bool {
  state.extensions.row(id) is some(extension)
    and extension.revoked is none
    and any grant in extension.grants {
      applies(grant.target, state.reports.contents(), earlier)
        and not applies(grant.target, state.reports.contents(), state.companies.contents())
    }
}
