// Compares two copies of a table row by row, in any order.

// Lines are numbered from 1.
pub data Row { line: Size, text: [u8] }

const byte_order_mark = "\u{feff}"
const separators = ascii_set(",;\t")

// Leaves out empty lines, and those that start with one of `ignored`.
pub fn of(file: [u8], ignored: [List<u8>]) -> List<Row> {
  var rows = List<Row>(), line = 0
  var unread: [u8]? = file.strip_prefix(byte_order_mark) else file
  while unread is some(bytes) {
    (before, after) = bytes.cut('\n')
    text = if after is none { before } else { before.strip_suffix("\r") else before }
    line += 1
    if not text.is_empty() and not ignored.any(start => text.starts_with(start)) {
      rows.push(Row { line, text })
    }

    unread = after
  }

  rows
}

fn Row.key(self) -> [u8] { @text[..@text.find_in(separators) else @text.size] }

// A changed row has both sides. One that's gone has only `was`, and a new one has only `now`.
pub data Difference { was: Row?, now: Row? }

pub spec fn times(rows: [Row], text: [u8]) -> Int { rows.count(row => row.text == text) }

spec fn times_lost(found: [Difference], text: [u8]) -> Int {
  found.count(difference => difference.was is some(row) and row.text == text)
}

// Returns the changed and gone rows, and then the other new ones, or nothing if no row was lost.
pub fn differences(earlier: [Row], later: [Row]) -> List<Difference> {
  // A row is lost just as many times as the later copy is short of it, so never for having moved.
  claim every text: List<u8> {
    times_lost(result, text) == max(times(earlier, text) - times(later, text), 0)
  }

  lost = unmatched(earlier, later)
  if lost.is_empty() { return [] }
  pair_by_key(lost, unmatched(later, earlier))
}

// Each of `others` matches the first of `rows` that has its text and isn't matched yet.
fn unmatched(rows: [Row], others: [Row]) -> List<Row> {
  claim every text: List<u8> {
    times(result, text) == max(times(rows, text) - times(others, text), 0)
  }

  var unused = Map<[u8], Int>()
  for at, other in others {
    invariant every text: List<u8> { (unused.get(text) else 0) == times(others[..at], text) }

    unused.increment(other.text)
  }

  var found = List<Row>()
  for at, row in rows {
    invariant every text: List<u8> {
      (unused.get(text) else 0) == max(times(others, text) - times(rows[..at], text), 0)
        and times(found, text) == max(times(rows[..at], text) - times(others, text), 0)
    }

    if edit unused.get(row.text) is some(count) and count > 0 {
      count -= 1
    } else {
      found.push(row)
    }
  }

  found
}

fn pair_by_key(lost: [Row], new: [Row]) -> List<Difference> {
  claim every text: List<u8> { times_lost(result, text) == times(lost, text) }

  (lost_by_key, new_by_key) = (sole_holders(lost), sole_holders(new))
  var found = List<Difference>(), is_paired = List.filled(new.size, false)
  for at, row in lost {
    invariant every text: List<u8> { times_lost(found, text) == times(lost[..at], text) }

    var now: Row? = none
    if lost_by_key[row.key()] is not none and new_by_key.get(row.key()) is some(some(index)) {
      now = new[index]
      is_paired[index] = true
    }

    found.push(Difference { was: row, now })
  }

  for index, row in new {
    if not is_paired[index] { found.push(Difference { was: none, now: row }) }
  }

  found
}

// Maps each key to the index of the row that has it, or to none if several do.
fn sole_holders(rows: [Row]) -> Map<[u8], Size?> {
  var holders = Map<[u8], Size?>()
  for index, row in rows {
    key = row.key()
    holders[key] = if holders.has(key) { none } else { index }
  }

  holders
}
