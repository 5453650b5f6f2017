// How an author asks for one page of a list, of stubs or of testers.
import server/http

pub type PageSize = Int where 1 <= it <= 200

// `from` is the `next` of the page before.
pub data WantedPage is http.Query { from: Text = "", limit: PageSize = 50 }
