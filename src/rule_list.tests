import ./small_world { port_rule }

fn named(id: Str) -> Rule { port_rule(id, 0, 0) }

// Makes the change to the list a, b, c, and returns the ids that result.
fn order_after(id: Str, step: Step) -> Text? {
  changed = try Change { rule: named(id), step }.applied_to([named("a"), named("b"), named("c")])
  changed.map(rule => copy rule.id).join("")
}

test "a rule is added at the chosen place" {
  expect order_after("x", :add(:first)) == "xabc"
  expect order_after("x", :add(:last)) == "abcx"
  expect order_after("x", :add(:before("b"))) == "axbc"
  expect order_after("x", :add(:after("c"))) == "abcx"
}

test "a rule moves up, down or nowhere" {
  expect order_after("c", :move(:first)) == "cab"
  expect order_after("a", :move(:last)) == "bca"
  expect order_after("a", :move(:before("c"))) == "bac"
  expect order_after("c", :move(:after("a"))) == "acb"
  expect order_after("b", :move(:after("a"))) == "abc"
}

test "a rule is removed" { expect order_after("b", :remove) == "ac" }

test "a change that names a missing rule can't be made" {
  expect order_after("x", :remove) is none
  expect order_after("x", :move(:first)) is none
  expect order_after("x", :add(:before("y"))) is none
  expect order_after("a", :move(:after("a"))) is none
}
