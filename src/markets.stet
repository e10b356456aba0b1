// Collections that are sold in just the same bundles are in one *market*, and the rule for quoting
// treats them alike. In an update each file counts as a collection, so there may be thousands of
// those, but a collection's files all share its market.
import ./library { Collection }
import ./sales { Bundle }

pub type Markets {
  pub readonly collections: [Collection],
  pub readonly bundles: [Bundle],
  pub readonly numbers: List<Size>,  // of each collection's market
  offers: List<Set<Size>>,           // for each market, the places of its bundles in the list
}
  claim are_markets(@numbers, @offers, @collections, @bundles)

spec fn are_markets(
  numbers: [Size],
  offers: [Set<Size>],
  collections: [Collection],
  bundles: [Bundle],
) -> Bool {
  numbers.size == collections.size and every i, collection in collections {
    numbers[i] < offers.size and every place: Size {
      offers[numbers[i]].has(place) == is_offered(collection.name, place, bundles)
    }
  }
}

spec fn is_offered(name: Text, place: Size, bundles: [Bundle]) -> Bool {
  place < bundles.size and bundles[place].collections.has(name)
}

pub fn Markets.new(collections: [Collection], bundles: [Bundle]) -> Markets {
  claim identical(result.collections, collections) and identical(result.bundles, bundles)

  var numbers = List<Size>(), offers = List<Set<Size>>(), known = Map<List<Size>, Size>()
  for collection in collections {
    invariant every places, number in known {
      number < offers.size and every place: Size { offers[number].has(place) == places.has(place) }
    }

    places = offers_of(collection.name, bundles)
    number = copy known.get_or_insert(places, offers.size)
    if number == offers.size { offers.push(Set.of(places)) }
    numbers.push(number)
  }

  Markets { collections, bundles, numbers, offers }
}

fn offers_of(name: Text, bundles: [Bundle]) -> List<Size> {
  claim every place: Size { result.has(place) == is_offered(name, place, bundles) }

  var places = List<Size>()
  for place, bundle in bundles {
    if bundle.collections.has(name) { places.push(place) }
  }

  places
}

pub fn Markets.count(self) -> Size { @offers.size }

// Returns, for each market, whether the collection at `quoting` may quote the others in it.
pub fn Markets.usable_by(self, quoting: Size) -> List<Bool> {
  require quoting < @collections.size

  // No buyer is sent to a collection that they didn't buy, and no source is given up needlessly.
  spec name = @collections[quoting].name
  claim every i, source in @collections {
    (source.name == name or result.get(@numbers[i]) == true)
      == sales.may_quote(@bundles, name, source.name)
  }

  own = @offers[@numbers[quoting]]
  @offers.map(other => not own.is_empty() and other.has_all(own))
}
