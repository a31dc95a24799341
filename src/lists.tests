import ./sketch { sketch }

fn mended(text: Str, movable: [CellId] = []) -> Network {
  var network = sketch(text)
  write_entries(edit network, possible_repairs(network, Set.of(movable)))
  network
}

test "outdated entries are refreshed, and missing ones added" {
  expect mended("a=1* b=2 c=3* a>b=9 b>c c>gone=7") == sketch("a=1* b=2 c=3* a-b b-c c>gone=7")
}

test "a fixed cell's list isn't mended, but entries for that cell are" {
  expect mended("a=1! b=2 c=3 a>b=9 c>a=8") == sketch("a=1! b=2 c=3 a>b=9 b>a c>a")
}

test "an entry that stays outdated holds up the next, and that one the next" {
  kept = "h=0 a=1 b=1 c=2 d=3 e=4 h-a h>b=2 h>c=3 b>h c>h d>h"
  expect mended("{kept} e>h") == sketch("{kept} h-e")
}

test "a ring of entries with one another's PCIs is repaired, unless one of them would clash" {
  ring = "h=0 a=1 b=2 c=3 h>a=2 h>b=3 h>c=1 a>h b>h c>h"
  expect mended(ring) == sketch("h=0 a=1 b=2 c=3 h-a h-b h-c")
  expect mended("{ring} h>gone=3") == sketch("{ring} h>gone=3")
}

test "a cell that's expected to move holds up no repair" {
  expect mended("h=0 a=1 b=1 a>h b>h", [each("a", "b")]) == sketch("h=0 a=1 b=1 h-a h-b")
  expect mended("h=0 a=0 a>h", [each("h", "a")]) == sketch("h=0 a=0 h-a")
}

test "unknown entries are removed, except from a fixed cell" {
  var network = sketch("a=1! b=2 a-b a>gone=7 b>gone=7")
  prune(edit network, :all_unknown)
  expect network == sketch("a=1! b=2 a-b a>gone=7")
}
