import ./samples { parcels_of, library_of }

test "a collection's files share a market, and one that isn't sold can quote no other" {
  library = library_of([("acts", ""), ("tax", ""), ("acts/1", ""), ("draft", ""), ("memo", "")])
  parcels = parcels_of(["acts acts/1", "tax acts acts/1"])
  markets = Markets.new(library.volumes, parcels)
  expect markets.numbers == [0, 1, 0, 2, 2]
  expect markets.usable_by(1) == [true, true, false]
  expect markets.usable_by(2) == [true, false, false]
  expect markets.usable_by(4) == [false, false, false]
}
