// What the long lists have in common.
import server/http

pub type PageSize = Int where 1 <= it <= 1_000

pub const usual_page_size = 100

// `cursor` is the `next` of the page before.
pub data Paging { cursor: Text = "", limit: PageSize = usual_page_size }
pub Paging is http.Query
