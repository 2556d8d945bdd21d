import test_tabs
import ../reading { headline, heap_sizes, open_on }
import ../rules/samples { eight_homes, seven_companions }

with test_tabs

test "the headline tells of names, while the heaps are still for those who shared the weeks" {
  tab = open_on("Companions", life: seven_companions())
  expect headline(tab) == "David is on course to overtake Dad on Jul 24, 2030, at age 63."
  expect heap_sizes(tab).size == 9 and heap_sizes(tab)[0] == "Mum + Dad 1,072"
}

test "if two are overtaken in one week, the headline names the one that's listed first" {
  tab = open_on("Homes", life: eight_homes())
  expect headline(tab) == "Lewes is on course to overtake Derby on Dec 20, 2028, at age 61."
}

// Biscuit has 339 weeks, and Inês starts in week 1,846.
test "the example's headline is of its names too" {
  tab = open_on("Companions")
  expect headline(tab) == "Inês overtook Biscuit the dog on Oct 5, 2019, at age 41."
}
