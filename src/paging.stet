// Lists are sent in pages. A client passes one page's `next` as `from` to get the following page.
import server/http

pub type PageSize = Int where 1 <= it <= 200

pub data PageQuery is http.Query { from: Text = "", limit: PageSize = 50 }
