import ./layout_parser { parse }

const old_text = "model Old id 1 size 2\nnumber a 0:1 0..1 default 0\nnumber b 1:1 0..1 default 0"

test "parameters are matched by name" {
  new_text = "model New id 2 size 2\nnumber b 0:1 0..1 default 0\nnumber c 1:1 0..1 default 0"
  plan = Plan(parse(old_text), parse(new_text))
  expect plan.links.map(link => link.pair) == [Pair { source: 1, target: 0 }]
  expect plan.dropped == [0] and plan.added == [1]
}

test "layouts that contradict each other are refused" {
  source = parse(old_text)
  expect Plan(source, parse(old_text + " # a comment")).is_same_model()
  expect Plan(source, parse("model Old id 1 size 2")) fails :same_id(1)
  expect Plan(
    source,
    parse("model New id 2 size 1\nchoice b 0:1 [x] default x"),
  ) fails :different_kinds("b")
}
