fn shown(row: Row) -> Text { "{row.line}:{row.text.utf8_lossy()}" }

fn rows_in(file: Str, ignored: [Str] = []) -> Text {
  of(file, ignored.map(start => copy start.bytes)).map(shown).join(" ")
}

test "a row is a line without its ending, and an empty line is none" {
  expect rows_in("") == ""
  expect rows_in("a\n\nb\r\n\r\n \nc") == "1:a 3:b 5:  6:c"
}

test "a carriage return ends a row only before a line feed" {
  expect rows_in("a\rb\r\r\nc\r") == "1:a\rb\r 2:c\r"
}

test "only the file's leading byte-order mark is dropped" {
  expect rows_in("\u{feff}a\n\u{feff}b") == "1:a 2:\u{feff}b"
  expect rows_in("\u{feff}\u{feff}a") == "1:\u{feff}a"
  expect rows_in("\u{feff}\na") == "2:a"
}

test "a line that starts with ignored text is no row, but keeps its number" {
  expect rows_in("\u{feff}# Monday\nTot\n Total\nTotal,9\na#", ["#", "Total"])
    == "2:Tot 3: Total 5:a#"
}

// The copies have a space for each line break.
fn compared(earlier: Str, later: Str) -> Text {
  (before, after) = (earlier.replace(" ", "\n"), later.replace(" ", "\n"))
  differences(of(before, []), of(after, []))
    .map(found => "{found.was.map(shown) else ""}>{found.now.map(shown) else ""}")
    .join(" ")
}

test "moving and adding rows loses none" {
  expect compared("a b a c", "c a a b") == ""
  expect compared("a b", "c b b a") == ""
  expect compared("", "a") == ""
}

test "the last occurrences of a repeated row are the lost ones, or the new ones" {
  expect compared("a b a a", "b b a b") == "3:a> 4:a> >2:b >4:b"
}

test "changed and gone rows come in the earlier order, and then new ones in the later" {
  expect compared("a,1 b,1 c,1", "e,2 c,2 d,2 a,2")
    == "1:a,1>4:a,2 2:b,1> 3:c,1>2:c,2 >1:e,2 >3:d,2"
}

test "a key ends at the first comma, semicolon or tab, or else is the whole row" {
  later = each("k,2;3", "k;2,3", "k\t2,3", "k")
  expect compared("k,1", later) == "1:k,1>1:{later}"
  expect compared(",1", ";2") == "1:,1>1:;2"
  expect compared("k|1", "k|2") == "1:k|1> >1:k|2"
}

test "a key pairs rows only if just one lost row and just one new row have it" {
  expect compared("k,1 k,2", "k,3") == "1:k,1> 2:k,2> >1:k,3"
  expect compared("k,1", "k,2 k,2 k,2") == "1:k,1> >1:k,2 >2:k,2 >3:k,2"
  expect compared("k,1 k,2", "k,2 k,3") == "1:k,1>2:k,3"
}
