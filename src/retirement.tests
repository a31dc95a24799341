import ./sketch { sketch }

fn problems_with(names: [CellId]) -> List<Text> {
  problems(sketch("a=0 b=1 k=2! m=3^ n=4^ a>b a>m a>Old=7 k>Kept=8"), Set.of(names))
}

test "an unknown cell can be retired, even if only a fixed list gives it" {
  expect problems_with([]).is_empty()
  expect problems_with(["Old", "Kept"]).is_empty()
}

test "a name has to be exactly one that an entry gives" {
  name = each("old", "Ol", "Old ", "Old\u{200b}", "")
  expect problems_with(["Old", name]) == ["can't retire \"{name}\": no entry gives that name"]
}

test "exported and outside cells are refused, listed or not, and in sorted order" {
  expect problems_with(["n", "b", "m", "a"]) == [
    `can't retire "a": it's still in station hall's export`,
    `can't retire "b": it's still in station hall's export`,
    `can't retire "m": it's an outside cell in the plan`,
    `can't retire "n": it's an outside cell in the plan`,
  ]
}
