// The fields of each report in JSON.
import json
import server/scenarios { run_command, write_file }
import ../main { printed, with_archive }
import ./tables { eventful, gift_rows, gifts, longer_pay }

test "the timeline and the digest come as JSON, with the evidence for each change" with scenarios {
  with_archive(eventful, () => {
    told = json.parse(run_command("timeline archive a --json").stdout)
    events = told.at("datasets").item(0).at("events")
    expect events.items().map(event => "{event.at("event").text()}")
      == ["first_seen", "added", "cut_short", "missing", "rewritten", "returned"]
    expect events.item(0).at("version").at("sha256").text()
      == "34d8d1f3f0ac10b451df684b5989b0ba3c56c815fccf1343d605ec2598baf57a"
    expect events.item(4).at("first_changed_line").int() == 2

    expected = `{"altered_history":[{"snapshot":"2027-01-06","through":"2027-01-06","path":"b",`
      + `"event":"removed","previous_copy":"2027-01-05/b"}],`
      + `"failed_collections":[{"from":"2027-01-03","through":"2027-01-04","fault":"unmarked"}],`
      + `"not_accounted_for":[]}`
    expect run_command("digest archive b --json") == printed(expected)
  })
}

test "each change in the JSON names the versions on both sides, and the earlier copy"
    with scenarios {
  with_archive(["a=x,1", "a=x,10;y;", "? a=x", "a=z;", "a=x,1"], () => {
    told = json.parse(run_command("timeline archive --json").stdout)
    events = told.at("datasets").item(0).at("events")
    outlines = events.items().map(event => {
      sides = ["previous_version", "version"].map(side => {
        ["number", "lines", "bytes"]
          .map(field => "{event.at(side).at(field).as_int() else 0}")
          .join(",")
      })

      "{event.at("event").text()} {sides.join(" to ")}"
    })

    expect outlines == [
      "first_seen 0,0,0 to 1,1,3",
      "added 1,1,3 to 2,2,7",
      "cut_short 2,2,7 to 0,0,0",
      "rewritten 2,2,7 to 3,1,2",
      "returned 3,1,2 to 1,1,3",
    ]

    expect [1, 2, 3, 4].map(at => "{events.item(at).at("previous_copy").text()}")
      == ["2027-01-01/a", "2027-01-02/a", "2027-01-02/a", "2027-01-04/a"]
    expect events.item(1).at("lengthens_last_line").bool()
  })
}

test "lost rows come as JSON" with scenarios {
  days: List<Text> = [
    "book.xlsx=PK\0a {gifts} {longer_pay}east,7; top.csv=id;1;",
    "book.xlsx=PK\0b pay.csv=ward,sum;west,5;north,100;south,40; top.csv=id;2;1;",
  ]

  with_archive(days, () => {
    start = `{"snapshot":"2027-01-02","through":"2027-01-02","path":`
    expected = `{"lost_rows":[`
      + start
      + `"book.xlsx","event":"not_text","previous_copy":"2027-01-01/book.xlsx"},`
      + start
      + `"gifts.csv","event":"removed","previous_copy":"2027-01-01/gifts.csv"},`
      + start
      + `"pay.csv","event":"lost_rows","previous_copy":"2027-01-01/pay.csv","rows":[`
      + `{"was":{"line":2,"text":"north,900"},"now":{"line":3,"text":"north,100"}},`
      + `{"was":{"line":4,"text":"east,7"}},{"now":{"line":2,"text":"west,5"}}]}],`
      + `"changes_without_loss":1,"failed_collections":[],"not_accounted_for":[]}`
    expect run_command("rows archive --json") == printed(expected)
  })
}

test "the JSON of rows has every item, uncut, with odd bytes written as in names" with scenarios {
  with_archive(["", "a="], () => {
    long = "x".repeat(1001)
    write_file("archive/2027-01-01/a", concat(["row\n".repeat(10), long, "\r", [0xe9]]))
    exported = json.parse(run_command("rows archive --json").stdout)
    items = exported.at("lost_rows").item(0).at("rows")
    expect items.items().count() == 11
    expect items.item(10).at("was").at("text").text() == "{long}\r\u{10fee9}"
  })
}

test "the timeline's JSON has just these fields for a rename, an addition and a broken download"
    with scenarios {
  with_archive([gifts, "register.csv={gift_rows}clerk,900;", "? register.csv=who,gi"], () => {
    first = `{"number":1,"bytes":19,"lines":2,`
      + `"sha256":"be9f8b824745814185ba3698d962d1abee30152b3b24c3fc34cace6f62101ae3"}`
    second = `{"number":2,"bytes":29,"lines":3,`
      + `"sha256":"455f0001322c829b981a93494445272d569db614bdc0bfaefc59039cc5401e38"}`
    events: List<Text> = [
      `{"snapshot":"2027-01-01","through":"2027-01-01","path":"gifts.csv","event":"first_seen",`
        + "\"version\":{first}}",
      `{"snapshot":"2027-01-02","through":"2027-01-02","path":"register.csv","event":"renamed",`
        + `"previous_path":"gifts.csv"}`,
      `{"snapshot":"2027-01-02","through":"2027-01-02","path":"register.csv","event":"added",`
        + "\"version\":{second},\"previous_version\":{first},"
        + `"previous_copy":"2027-01-01/gifts.csv","lengthens_last_line":false}`,
      `{"snapshot":"2027-01-03","through":"2027-01-03","path":"register.csv","event":"cut_short",`
        + "\"previous_version\":{second},"
        + `"previous_copy":"2027-01-02/register.csv"}`,
    ]

    expect run_command("timeline archive --json")
      == printed(`{"datasets":[{"path":"register.csv","events":[` + events.join(",") + "]}]}")
  })
}
