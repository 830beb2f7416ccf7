import ./samples { sketch }

test "a strip that's all or nearly all one tone is a dud" {
  expect sketch(["...", "..."]).dud() == :blank
  expect sketch(["#"]).dud() == :solid
  expect sketch(["#" + ".".repeat(20)]).dud() == :blank
  expect sketch(["#" + ".".repeat(19)]).dud() is none
  expect sketch(["." + "#".repeat(20)]).dud() == :solid
  expect sketch(["." + "#".repeat(19)]).dud() is none
}

test "a strip that ends in plain rows is only a dud if they're a quarter of its height" {
  expect sketch([each("..", "##"), "#.", ".#", "#.", ".#"]).dud() is none
  expect sketch(["..", "#.", ".#", "#."]).dud() == :blank
  expect sketch(["##", "#.", ".#", "#."]).dud() == :solid
}

test "a plain band is allowed until it's a quarter of the height" {
  expect sketch(["#.", "..", ".#", "..", "#."]).dud() is none
  expect sketch(["#.", "..", ".#", "#."]).dud() == :blank
  expect sketch(["#.", "##", "..", ".#", "#."]).dud() == :solid
}
