import traced { Value }

import ./helpers { blame, constant, form, item_blames, refusal, tree }

fn count(value: Value) -> Int { value.number().int() else panic("a test's count is whole") }

test "items keep their origins when others are filtered out" {
  large = form("[1, 20, 3, 40]").filter(item => count(item) > 9)
  expect large.tree() == tree("[20, 40]")
  expect blame(large, "[0]") == "form: [1]" and blame(large, "[1]") == "form: [3]"
  expect blame(large) == "form"
}

test "equal items are told apart after a sort, and ties keep their order" {
  sorted = form(`["b", "a", "b", "a"]`).sort_by(item => item.text())
  expect sorted.tree() == tree(`["a", "a", "b", "b"]`)
  expect item_blames(sorted) == "form: [1]; form: [3]; form: [0]; form: [2]"
  expect item_blames(sorted.reverse()) == "form: [2]; form: [0]; form: [3]; form: [1]"
}

test "any filter and sort leave each item pointing at itself" (counts: List<u8>, least: u8) {
  reshaped = form("{counts.map(n => Int(n))}")
    .filter(item => count(item) >= least)
    .sort_by(item => count(item) % 3)

  wanted = range_of(counts.size).filter(at => counts[at] >= least).sorted_by(at => counts[at] % 3)
  expect item_blames(reshaped) == wanted.map(at => "form: [{at}]").join("; ")
  expect reshaped.items().map(count) == wanted.map(at => Int(counts[at]))
}

fn range_of(size: Size) -> List<Int> { List.filled_by(size, at => at) }

test "a mapped item traces to what it was made from" {
  ids = form(`[{"id": 7}, {"id": 8}]`).reverse().map(item => item.at("id"))
  expect ids.tree() == tree("[8, 7]") and item_blames(ids) == "form: [1].id; form: [0].id"
}

test "a constant that replaces an item isn't blamed on it" {
  hidden = form("[1]").map(_ => traced.constant_text("hidden"))
  expect blame(hidden, "[0]") == "" and blame(hidden) == "form"
}

test "a new list traces to the items that it still has, or if it has none, to those it dropped" {
  document = form(`{"home": 0, "work": 5}`)
  phones = traced.list([document.at("home"), constant("1"), document.at("work")])
  expect blame(phones) == "form: home; form: work"
  expect blame(phones.filter(phone => count(phone) > 0)) == "form: work"
  expect blame(phones.filter(phone => count(phone) == 1)) == ""
  expect blame(phones.filter(_ => false)) == "form: home; form: work"
}

test "lists are flattened, even from several inputs" {
  both = traced.list([
    form("[1, 2]"),
    traced.input("none", tree("[]")),
    traced.input("more", tree("[3]")),
  ]).flatten()

  expect both.tree() == tree("[1, 2, 3]")
  expect item_blames(both) == "form: [0]; form: [1]; more: [0]"
  expect blame(both) == "form; more; none"
}

type Reshaping = map | filter | sort | reverse | flatten

fn after(take list: Value, how: Reshaping) -> Value {
  match how {
    :map => list.map(item => item)
    :filter => list.filter(_ => true)
    :sort => list.sort_by(item => item.items().size)
    :reverse => list.reverse()
    :flatten => list.flatten()
  }
}

test "a reshaped list still traces to the list that was typed, even if that's empty" {
  rows = each("[]", "[[]]", "[[1, 2], [3]]")
  list = after(form(`{"rows": ` + rows + "}").at("rows"), each(Reshaping.all))
  expect blame(list) == "form: rows"
}

test "an item that's missing from a reshaped list is blamed on the list that was typed" {
  list = form("[[1]]").map(_ => traced.list([traced.input("other", tree("2"))]))
  expect refusal(() => after(list, each(Reshaping.all)).at("[1]")) == "form: [1] is missing"
}

test "a value of the wrong kind is refused where it was typed" {
  expect refusal(() => form(`{"a": 1}`).at("a").reverse())
    == "form: a: must be a list, but is a number"
  expect refusal(() => form("[[1], true]").reverse().flatten())
    == "form: [1]: must be a list, but is true or false"

  expect refusal(() => form(`[1, "x"]`).reverse().sort_by(count))
    == "form: [1]: must be a number, but is a text"
}

data Stopped {}

test "a closure's own failure is passed on" {
  expect form("[1]").map(_ => fail Stopped {}) fails Stopped {}
}
