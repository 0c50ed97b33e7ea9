fn names_in(rows: Str, sections: [Text]) -> List<Text> {
  parse("name,section,address\n{rows}").singers_in(sections).map(singer => singer.name)
}

fn reason_against(text: Str) -> Text {
  _ = parse(text) catch e { return e.reason }
  "it was accepted"
}

test "sections are found whatever their case or spacing" {
  rows = "Ann,Alto,1\nBo, tenor ,2\nCy,bass,3\n"
  expect names_in(rows, ["ALTO", " Tenor"]) == ["Ann", "Bo"]
  expect names_in(rows, ["soprano"]).is_empty()

  roster = parse("name,section,address\n{rows}")
  expect roster.has_section("Bass") and not roster.has_section("basses")
}

test "a singer in two sections, or listed twice, is one singer" {
  rows = "Ann,alto,1\nBo,tenor,2\nann ,tenor, 1\nAnn,alto,1\n"
  expect names_in(rows, ["alto", "tenor", "alto"]) == ["Ann", "Bo"]
  expect names_in(rows, ["tenor"]) == ["Ann", "Bo"]
}

test "singers may share a name or an address" {
  expect names_in("Ann,alto,1\nAnn,alto,2\nBo,alto,1\n", ["alto"]) == ["Ann", "Ann", "Bo"]
}

test "addresses that differ in case are different addresses" {
  expect names_in("Ann,alto,@ann\nAnn,alto,@Ann\n", ["alto"]) == ["Ann", "Ann"]
}

test "a spreadsheet's export is read as it is" {
  roster = parse("\u{feff}Address, Name,Paid,Section\r\n+44 1,\"Lee, Ann\",yes,Alto\r\n,,,\r\n")
  expect roster.singers_in(["alto"]) == [Singer { name: "Lee, Ann", address: "+44 1" }]
}

test "a roster that would leave someone out is refused" {
  expect reason_against("name,section,address\nAnn,alto,1\n{each(",alto,2", "Bo, ,2", "Bo,alto,")}")
    == "line 3: a singer needs a name, a section and an address"
  expect reason_against("name,section,address\n") == "it lists no singers"
  expect reason_against("name,section\nAnn,alto\n").contains("address")
  expect reason_against("name,section,address\nAnn,alto\n").contains("line 2")
}
