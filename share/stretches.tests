import ./examples { covering, loading_period, resident_hours, suspension }

fn outline(length: Meter, restrictions: [Restriction]) -> List<Text> {
  along(length, restrictions).map(stretch => {
    kinds = stretch.rules.map(rule => rule.kind.name).sorted().join(" ")
    "{stretch.span.start}-{stretch.span.end} {kinds}"
  })
}

test "a street with no restrictions is one stretch" { expect outline(80, []) == ["0-80 "] }

test "a stretch ends wherever the rules change" {
  restrictions = [
    covering(35, 70, suspension()),
    covering(10, 60, resident_hours()),
    covering(30, 40, loading_period()),
  ]

  expect outline(80, restrictions) == [
    "0-10 ",
    "10-30 permit_bay",
    "30-35 loading permit_bay",
    "35-40 loading permit_bay suspension",
    "40-60 permit_bay suspension",
    "60-70 suspension",
    "70-80 ",
  ]
}

test "restrictions with the same rule make one stretch if they touch or overlap" {
  restrictions = [(0, 20), (20, 40), (30, 50), (51, 80)].map(((start, end)) => {
    covering(Meter(start), Meter(end), resident_hours())
  })

  expect outline(80, restrictions) == ["0-50 permit_bay", "50-51 ", "51-80 permit_bay"]
}
