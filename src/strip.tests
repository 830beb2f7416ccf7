import ./samples { sketch }

test "a strip that's all or nearly all one tone is a dud" {
  expect sketch(["...", "..."]).dud() == :blank
  expect sketch(["#"]).dud() == :solid
  expect sketch(["#" + ".".repeat(20)]).dud() == :blank
  expect sketch(["#" + ".".repeat(19)]).dud() is none
  expect sketch(["." + "#".repeat(20)]).dud() == :solid
  expect sketch(["." + "#".repeat(19)]).dud() is none
}

test "a run that ends blank or solid is a dud, however well it began" {
  expect sketch(["..", "#.", ".#", "#.", ".#"]).dud() == :blank
  expect sketch(["##", "#.", ".#", "#.", ".#"]).dud() == :solid
}

test "a plain band is allowed until it's a quarter of the height" {
  expect sketch(["#.", "..", ".#", "..", "#."]).dud() is none
  expect sketch(["#.", "..", ".#", "#."]).dud() == :blank
  expect sketch(["#.", "##", "..", ".#", "#."]).dud() == :solid
}
