test date_in {
  "2027-01-03"              => Date.of(2027, 1, 3)
  "2027-01-03T0600.partial" => Date.of(2027, 1, 3)
  "9999-12-31"              => Date.of(9999, 12, 31)
  "2027-02-30"              => none
  "2027-01-031"             => none
  "2027-1-3"                => none
  "latest"                  => none
  ""                        => none
}

expect oldest_first(["2027-01-04", "2027-01-03T18", "2027-01-03", "2027-01-03.partial"])
  == ["2027-01-03.partial", "2027-01-03", "2027-01-03T18", "2027-01-04"]

test "each suffix of a failed attempt marks its snapshot as unfinished" {
  name = "2027-01-03" + each(".partial", ".incomplete", ".failed", ".tmp")
  expect is_named_unfinished(name) and not is_named_unfinished("{name}.retried")
  expect oldest_first(["2027-01-03", name]) == [name, "2027-01-03"]
}

test "a complete snapshot is finished, wholly readable and not empty" {
  date = Date { year: 2027, month: 1, day: 3 }
  good = Snapshot { name: "{date}", date, collection: :finished, file_count: 1 }
  expect good.is_complete()
  expect not Snapshot { ..good, collection: :unmarked }.is_complete()
  expect not Snapshot { ..good, collection: :unfinished }.is_complete()
  expect not Snapshot { ..good, file_count: 0 }.is_complete()
  expect not Snapshot { ..good, problems: [Problem { path: "a", reason: "denied" }] }.is_complete()
}
