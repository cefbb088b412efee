// Lists are sent in pages. A client passes one page's `next` as `from` to get the following page.
import server/http
import ./access { Parameters }

pub type PageSize = Int where 1 <= it <= 200

pub data PageQuery is http.Query { from: Text = "", limit: PageSize = 50 }

pub type Paged {}
pub Paged is Parameters { names = ["from", "limit"] }
