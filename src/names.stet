// The names that people type: designs' names, screens' labels, accounts' names and customers.
import sql { Row }
import unicode
import server/db { Tx }
import ./access

pub type Name = Text
  where it.char_count() <= 200 and not key(it).is_empty(),
    "must have 1 to 200 characters, and not be blank"

// Two names match if they have the same key. Invisible characters go first, since one can split a
// run of spaces, or come between a letter and its accent.
pub fn key(name: Str) -> Text {
  var visible = ""
  for char in name.chars {
    if not unicode.is_default_ignorable(char) { visible.push_char(char) }
  }

  unicode.name_key(unicode.words(visible).join(" "))
}

// A design or a screen keeps its key in two columns, and a new row has the same one in both.
// - `name_key` or `label_key` is unique, which stops twins that are entered at once. But the keys
//   that early releases put there ignore only case and outer spaces, so a search would miss some.
// - `match_key` is by today's rule, so it's what is searched. It can't be unique, since those
//   releases stored twins, and it's null in their rows until `fill_keys` has run.
pub data Stored is Row { id: Int, name: Text, match_key: Text? }

pub fn of_designs() -> sql.Rows<Stored> { "select id, name, match_key from {access.designs()}" }

pub fn of_screens() -> sql.Rows<Stored> {
  "select id, label as name, match_key from {access.screens()}"
}

// A row with no key could match anything, so its name is read. This doesn't see a row that's on its
// way in, so an insert still needs its `on conflict`.
pub fn is_taken(edit tx: Tx, stored: sql.Rows<Stored>, name: Str) -> Bool {
  wanted = key(name)
  tx.all<Text>("select name from {stored} where match_key = {wanted} or match_key is null")
    .any(other => key(other) == wanted)
}

// Gives a key to each row that has none, so that `is_taken` needn't read them all. A migration
// can't, since only this program can work one out.
pub fn fill_keys() {
  fill_keys_of(of_designs(), access.designs_without_keys())
  fill_keys_of(of_screens(), access.screens_without_keys())
}

// Other copies may be serving, so each transaction holds only a few rows.
fn fill_keys_of<T: sql.Named>(stored: sql.Rows<Stored>, keyless: sql.Writable<T, sql.Everyone>) {
  var done = Int.min_value()
  loop {
    batch = db.all<Stored>(
      "select * from {stored} where match_key is null and id > {done} order by id limit 500"
    )
    last = batch.last() else return
    db.transaction(tx => {
      for row in batch {
        tx.execute("update {keyless} set match_key = {key(row.name)} where id = {row.id}")
      }
    })

    done = last.id
  }
}
