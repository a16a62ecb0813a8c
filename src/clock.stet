// The database's clock, as SQL. All copies of the server agree on the time because they read this
// one. It's in whole milliseconds, so that the times in a reply are exact.
import sql

// The time as each row is read. Postgres's `now()` wouldn't do, since that's when the transaction
// began, and stands still while it waits for a lock.
pub const now: Sql = "date_trunc('milliseconds', clock_timestamp())"

// One time for all of a statement's rows, for when they have to be judged at the same moment.
pub const statement_start: Sql = "date_trunc('milliseconds', statement_timestamp())"
