import ./snapshots { Collection, Problem }

fn on(day: Int, collection: Collection = :finished) -> Snapshot {
  date = Date.of(2027, 1, day) else panic("January has that day")
  Snapshot { name: "{date}", date, collection, file_count: 1 }
}

fn outage(from: Int, through: Int, fault: Fault) -> Outage {
  Outage { from: on(from).name, through: on(through).name, fault }
}

test "days that fail in the same way are one outage, unless something comes between" {
  days = [on(1, :unmarked), on(2, :unmarked), on(3), on(4, :unmarked), on(7, :unmarked)]
  expect outages(days, none) == [
    outage(1, 2, :unmarked),
    outage(4, 4, :unmarked),
    outage(5, 6, :no_snapshot),
    outage(7, 7, :unmarked),
  ]
}

test "each kind of failure is told apart" {
  denied = Snapshot { ..on(2, :unmarked), problems: [Problem { path: "", reason: "denied" }] }
  expect outages([on(1, :unfinished), denied, Snapshot { ..on(3), file_count: 0 }], none)
    == [outage(1, 1, :unfinished), outage(2, 2, :unreadable), outage(3, 3, :empty)]
}

test "two snapshots on one day leave no gap" {
  expect outages([on(1), on(1), on(2)], none).is_empty()
}

test "an outage is cut to the days that were asked for" {
  days = [on(1, :unmarked), on(9)]
  expect outages(days, on(5).date) == [outage(5, 8, :no_snapshot)]
  expect outages(days, on(9).date).is_empty()
}
