import server/http

pub type PageSize = Int where 1 <= it <= 200

// `from` is the `next` of the page before.
pub data PageWanted { from: Text = "", limit: PageSize = 50 }
pub PageWanted is http.Query
