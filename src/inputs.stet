// The kinds of input that several routes take.
import server/owned

// A list's `after` and `limit`, from the query string.
pub type Paging = owned.Wanted<100>
