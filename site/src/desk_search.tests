const too_large = "19841984198419841984"

test "there are three kinds of search" {
  expect Search(each("#7", " #007 ", "#{too_large}")).kind == :hash_number
  expect Search(each("7", " 007 ", too_large)).kind == :bare_number
  expect Search(each("", "#", "#ann", "7 wonders")).kind == :words
}

test "a number that's too large for an entry isn't taken for a prize's lack of one" {
  expect not Search(too_large).finds_prize("Bike", too_large, none)
  expect Search(too_large).finds_prize("Lot {too_large}", "", none)
  expect not Search(too_large).finds_guest("ann (ann@example.com)", none)
  expect Search(too_large).finds_guest("ann ({too_large}@example.com)", none)
}
