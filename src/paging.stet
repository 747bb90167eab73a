// The query string of a route that sends a list in pages.
import server/http

pub type PageSize = Int where 1 <= it <= 500

// `cursor` is the previous page's `next`.
pub data Paging { cursor: Text = "", limit: PageSize = 100 }
pub Paging is http.Query
