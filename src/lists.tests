import ./sketch { sketch }

test "outdated entries are refreshed, and missing ones added" {
  var network = sketch("a=1* b=2 c=3* a>b=9 b>c c>gone=7")
  mend(edit network)
  expect network == sketch("a=1* b=2 c=3* a-b b-c c>gone=7")
}

test "a fixed cell's list isn't mended, but entries for that cell are" {
  var network = sketch("a=1! b=2 c=3 a>b=9 c>a=8")
  mend(edit network)
  expect network == sketch("a=1! b=2 c=3 a>b=9 b>a c>a")
}

test "unknown entries are removed, except from a fixed cell" {
  var network = sketch("a=1! b=2 a-b a>gone=7 b>gone=7")
  remove_unknown(edit network)
  expect network == sketch("a=1! b=2 a-b a>gone=7")
}
