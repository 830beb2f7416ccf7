import ./samples { dark, pale, sketch }

test "bands go from the field outward, so its two edges mirror each other" {
  expect around(sketch(["#..", ".##"]), [pale(2), dark(1)])
    == sketch(["###", "...", "...", "#..", ".##", "...", "...", "###"])
}

test "with no bands, the picture is just its field" {
  expect around(sketch(["#..", ".##"]), []) == sketch(["#..", ".##"])
}

test "bands are read in the order that they're listed" {
  expect Listed.read("pale:5,dark:2,dark:10")?.list == [pale(5), dark(2), dark(10)]
}
