import ./helpers { report_of, short_name }

fn lists(lines: [Text]) -> List<Text> {
  report_of(lines).waiting_lists.map(list => {
    "{short_name(list.place)} {list.free}: {list.children.map(child => child.student).join(" ")}"
  })
}

test "the lowest rank is first and unranked last, then the earliest request, then the name" {
  expect lists([
    "1 request flo Ash",
    "2 request ann Ash",
    "3 request ed Ash #10",
    "4 request di Ash #10",
    "4 request cy Ash #10",
    "5 request bo Ash #9",
  ]) == ["Ash 0: bo ed cy di flo ann"]
}

test "the grades that could make the most offers come first, then by school and grade" {
  expect lists([
    "1 capacity 5 Dale",
    "1 withdraw zed Birch",
    "1 request ann Twin/2",
    "2 request ann Twin",
    "2 request ann Dale",
    "3 request ann Birch",
    "3 request bo Birch",
    "4 request ann Spare",
    "4 request bo Spare",
  ]) == ["Spare 2: ann bo", "Birch 1: ann bo", "Dale 5: ann", "Twin 0: ann", "Twin/2 0: ann"]
}

test "a place is free unless it's filled, or its offer is still out" {
  (line, free) =
    each(("2 accept bo Spare", 1), ("30 offer bo Spare", 1), ("2 offer bo Spare 30", 2))
  expect lists(["1 request ann Spare", line]) == ["Spare {free}: ann"]
}

test "a closed place isn't free" {
  expect lists(["1 request ann Spare", "2 capacity -1 Spare"]) == ["Spare 1: ann"]
  expect lists(["1 request ann Spare", "2 offer bo Spare 3", "4 capacity -2 Spare"])
    == ["Spare 0: ann"]
}
