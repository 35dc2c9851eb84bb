// Compares two copies of a table row by row, in any order.

// Lines are numbered from 1.
pub data Row { line: Size, text: [u8] }

const byte_order_mark = "\u{feff}"
const separators = ascii_set(",;\t")

// Leaves out empty lines, and those that start with one of `ignored`.
pub fn of(file: [u8], ignored: [List<u8>]) -> List<Row> {
  var rows = List<Row>(), line = 0
  var unread: [u8]? = file.strip_prefix(byte_order_mark) else file
  while unread is some(bytes) {
    (before, after) = bytes.cut('\n')
    text = if after is none { before } else { before.strip_suffix("\r") else before }
    line += 1
    if not text.is_empty() and not ignored.any(start => text.starts_with(start)) {
      rows.push(Row { line, text })
    }

    unread = after
  }

  rows
}

fn Row.key(self) -> [u8] { @text[..@text.find_in(separators) else @text.size] }

// A changed row has both sides. One that's gone has only `was`, and a new one has only `now`.
pub data Difference { was: Row?, now: Row? }

// Returns the changed and gone rows, and then the other new ones, or nothing if no row was lost.
pub fn differences(earlier: [Row], later: [Row]) -> List<Difference> {
  lost = unmatched(earlier, later)
  if lost.is_empty() { return [] }
  pair_by_key(lost, unmatched(later, earlier))
}

// Each of `others` matches the first of `rows` that has its text and isn't matched yet.
fn unmatched(rows: [Row], others: [Row]) -> List<Row> {
  var unused = Map<[u8], Int>()
  for other in others { unused.increment(other.text) }

  var found = List<Row>()
  for row in rows {
    if edit unused.get(row.text) is some(count) and count > 0 {
      count -= 1
    } else {
      found.push(row)
    }
  }

  found
}

fn pair_by_key(lost: [Row], new: [Row]) -> List<Difference> {
  (lost_by_key, new_by_key) = (sole_holders(lost), sole_holders(new))
  var found = List<Difference>(), is_paired = List.filled(new.size, false)
  for row in lost {
    var now: Row? = none
    if lost_by_key[row.key()] is not none and new_by_key.get(row.key()) is some(some(index)) {
      now = new[index]
      is_paired[index] = true
    }

    found.push(Difference { was: row, now })
  }

  for index, row in new {
    if not is_paired[index] { found.push(Difference { was: none, now: row }) }
  }

  found
}

// Maps each key to the index of the row that has it, or to none if several do.
fn sole_holders(rows: [Row]) -> Map<[u8], Size?> {
  var holders = Map<[u8], Size?>()
  for index, row in rows {
    key = row.key()
    holders[key] = if holders.has(key) { none } else { index }
  }

  holders
}
