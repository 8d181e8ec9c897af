// Every list is sent in pages. To get the following page, a client passes `next` as `from`.
import json { Json }
import server/http

pub type PageSize = Int where 1 <= it <= 500
pub data Wanted is http.Query { from: Text = "", limit: PageSize = 100 }

pub data Listing<Item> { items: List<Item>, next: Text? }
pub Listing<Item: Json> is Json { writes_null = true }
