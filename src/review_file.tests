const header = "reviewer,module,day,subject\n"

fn refusal(file: Str) -> Text {
  _ = rows_of(file) catch e { return e.message }
  "accepted"
}

test "columns are found in any order and case, and the others are ignored" {
  (start, end) = (each("", "\u{feff}"), each("\n", "\r\n"))
  lines: [Str] = [
    `"Day", Reviewer ,MODULE,Stars,Subject,Link,Stars`,
    `2026-12-02,ANN@example.com, Parser ,3, "Fix ""a, b""" , https://example.com/pull/1,3`,
  ]
  expect rows_of("{start}{lines.join(end)}{end}") == [
    Row {
      line: 2,
      reviewer: "ANN@example.com",
      module: "Parser",
      day: "2026-12-02",
      subject: `Fix "a, b"`,
      link: "https://example.com/pull/1",
    },
  ]
}

test "a row has the line that it starts on, past blank lines and line breaks in cells" {
  file = "\n{header}\na,b,c,\"two\nlines\"\n  \n,,,\na,b,c,last".replace("\n", each("\n", "\r\n"))
  expect rows_of(file).map(row => (row.line, copy row.link)) == [(4, ""), (8, "")]
  expect rows_of(header).is_empty()
}

test "a file that isn't CSV, or lacks a column, is refused with the reason" {
  expect refusal(each("", " \n\n")) == "That file is empty."
  expect refusal("reviewer,module,subject\na,b,c") == "That file has no “day” column."
  expect refusal("reviewer;module;day;subject") == "That file has no “reviewer” column."
  expect refusal("reviewer,module,day,subject,Day") == "That file has more than one “day” column."
  expect refusal("{header}a,b,c,\"open\n")
    == "That file isn't CSV. On line 2, a quote isn't closed."
  expect refusal("{header}a,b,c,d\na,b,c,Fix a, b")
    == "That file isn't CSV. On line 3, it has 5 cells, but the header has 4."
  expect refusal("{header}a")
    == "That file isn't CSV. On line 2, it has 1 cell, but the header has 4."
}

test "a file may have 5,000 rows and 1,000,000 bytes, and no more" {
  expect rows_of(header + "a,b,c,d\n\n".repeat(5_000)).size == 5_000
  expect refusal(header + "a,b,c,d\n".repeat(5_001))
    == "That file is too large. It may have up to 5,000 rows."

  full = "{header}a,b,c,{"é".repeat(499_983)}"
  expect full.size == 1_000_000 and rows_of(full).size == 1
  expect refusal("{full}\n") == "That file is too large. It may have up to 1,000,000 bytes."
}

test "any cells come back as they were written" (written: List<(Text, Text)>) {
  var file = csv.Writer.for_programs(',')
  file.write_row(["subject", "reviewer", "day", "module"])
  for (subject, module) in written { file.write_row([subject, "ann", "today", module]) }
  expect rows_of(file.take_text()).map(row => (copy row.subject, copy row.module))
    == written.map(((subject, module)) => (Text(unicode.trim(subject)), Text(unicode.trim(module))))
}

test "a time counts for its day in UTC" {
  written = each(
    "2027-02-22",
    "2027-02-22T00:00:00Z",
    "2027-02-22T23:59:59.999Z",
    "2027-02-21T23:30:00-05:00",
    "2027-02-23T00:30+01:00",
    "2027-02-21 23:30:00 -0500",
    "2027-02-22 23:30:00 UTC",
  )
  expect day_of(written) == Date.of(2027, 2, 22)
}

test "a day that doesn't exist, or a time with no zone, is unreadable" {
  written = each(
    "",
    "2027-02-30",
    "2027-02-30T09:00:00Z",
    "2027-02-30 09:00:00 UTC",
    "02/03/2027",
    "2027-02",
    "2027-02-21T09:00:00",
    "2027-02-21 09:00:00",
    "2027-02-21 09:00:00 IST",
  )
  expect day_of(written) is none
}
