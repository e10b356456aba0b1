// Volumes that are sold in just the same bundles are in one *market*, and the rule for quoting
// treats them alike. An update may have thousands of volumes, but a collection's all share a
// market.
import ./library { Volume }
import ./sales { Bundle }

pub type Markets {
  pub readonly volumes: [Volume],
  pub readonly bundles: [Bundle],
  pub readonly numbers: List<Size>,  // of each volume's market
  offers: List<Set<Size>>,           // for each market, the places of its bundles in the list
}
  claim are_markets(@numbers, @offers, @volumes, @bundles)

spec fn are_markets(
  numbers: [Size],
  offers: [Set<Size>],
  volumes: [Volume],
  bundles: [Bundle],
) -> Bool {
  numbers.size == volumes.size and every i, volume in volumes {
    numbers[i] < offers.size and every place: Size {
      offers[numbers[i]].has(place) == is_offered(volume.title, place, bundles)
    }
  }
}

spec fn is_offered(title: Text, place: Size, bundles: [Bundle]) -> Bool {
  place < bundles.size and bundles[place].collections.has(title)
}

pub fn Markets.new(volumes: [Volume], bundles: [Bundle]) -> Markets {
  claim identical(result.volumes, volumes) and identical(result.bundles, bundles)

  var numbers = List<Size>(), offers = List<Set<Size>>(), known = Map<List<Size>, Size>()
  for volume in volumes {
    invariant every places, number in known {
      number < offers.size and every place: Size { offers[number].has(place) == places.has(place) }
    }

    places = offers_of(volume.title, bundles)
    number = copy known.get_or_insert(places, offers.size)
    if number == offers.size { offers.push(Set.of(places)) }
    numbers.push(number)
  }

  Markets { volumes: volumes, bundles, numbers, offers }
}

fn offers_of(title: Text, bundles: [Bundle]) -> List<Size> {
  claim every place: Size { result.has(place) == is_offered(title, place, bundles) }

  var places = List<Size>()
  for place, bundle in bundles {
    if bundle.collections.has(title) { places.push(place) }
  }

  places
}

pub fn Markets.count(self) -> Size { @offers.size }

// Returns, for each market, whether the volume at `quoting` may quote the others in it.
pub fn Markets.usable_by(self, quoting: Size) -> List<Bool> {
  require quoting < @volumes.size

  // No buyer is sent to a volume that they didn't buy, and no source is given up needlessly.
  spec title = @volumes[quoting].title
  claim every i, source in @volumes {
    (source.title == title or result.get(@numbers[i]) == true)
      == sales.may_quote(@bundles, title, source.title)
  }

  own = @offers[@numbers[quoting]]
  @offers.map(other => not own.is_empty() and other.has_all(own))
}
