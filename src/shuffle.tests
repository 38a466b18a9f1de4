// In the bike's basket, Ann has #1 to #3, Bo has #6 and Cy has #7. Ann's #4 is for the cake, her #5
// is unused, and Cy's #8 has been voided.
fn sample_entrants() -> List<Entrant> {
  var ann = Picks {}, bo = Picks {}, cy = Picks {}
  ann.move([4], "cake")
  ann.move([1, 2, 3], "bike")
  bo.move([6], "bike")
  cy.move([7, 8], "bike")
  [
    Entrant { guest_id: "ann", numbers: [1, 2, 3, 4, 5], picks: ann },
    Entrant { guest_id: "bo", numbers: [6], picks: bo },
    Entrant { guest_id: "cy", numbers: [7], picks: cy },
  ]
}

test "a basket's list has each of its guests once, with their rank for that prize" (seed: Int) {
  var rng = random.new(seed)
  bike = shuffled_basket("bike", sample_entrants(), edit rng)
  expect bike.entry_count == 5
  expect bike.line.map(place => "{place.guest_id} {place.rank}").sorted()
    == ["ann 1", "bo 0", "cy 0"]
}

test "each entry in a basket comes out first equally often, and no other ever does" {
  var rng = random.new(1), firsts = List.filled(9, 0)
  entrants = sample_entrants()
  for _ in 0..5_000 {
    firsts[shuffled_basket("bike", entrants, edit rng).line[0].entry] += 1
  }

  // The standard deviation is 28.
  for number, count in firsts {
    if number is 1 | 2 | 3 | 6 | 7 { expect 900 < count < 1_100 } else { expect count == 0 }
  }
}
