test "codes have ten characters, none of which look alike, and each is as likely as the next" {
  codes = List.filled_by(2_100, _ => new_code())
  expect codes.all(code => code.size == 10) and Set.of(codes).size == codes.size
  all_codes = codes.join("")
  expect not "0OQ1IL2Z5S8BUVG".bytes.any(c => all_codes.has(c))
  for c in alphabet.bytes { expect 850 < all_codes.bytes.count(it => it == c) < 1_150 }
}

expect hash_of(each(" acdef 34679 ", "Acdef-34679", "a-c d–ef34679")) == hash_of("ACDEF34679")
expect hash_of(each("", "ACDEF3467", "ACDEF346799", "ACDEF34697")) != hash_of("ACDEF34679")
