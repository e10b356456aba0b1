// Volumes that are in just the same parcels are in one *market*, and the rule for quoting
// treats them alike. An update may have thousands of volumes, but a collection's all share a
// market.
import ./library { Volume }
import ./parcels { Parcel, may_quote }

pub type Markets {
  pub readonly volumes: [Volume],
  pub readonly parcels: [Parcel],
  pub readonly numbers: List<Size>,  // of each volume's market
  offers: List<Set<Size>>,           // for each market, the places of its parcels in the list
}
  claim are_markets(@numbers, @offers, @volumes, @parcels)

spec fn are_markets(
  numbers: [Size],
  offers: [Set<Size>],
  volumes: [Volume],
  parcels: [Parcel],
) -> Bool {
  numbers.size == volumes.size and every i, volume in volumes {
    numbers[i] < offers.size and every place: Size {
      offers[numbers[i]].has(place) == is_offered(volume.title, place, parcels)
    }
  }
}

spec fn is_offered(title: Text, place: Size, parcels: [Parcel]) -> Bool {
  place < parcels.size and parcels[place].titles.has(title)
}

pub fn Markets.new(volumes: [Volume], parcels: [Parcel]) -> Markets {
  claim identical(result.volumes, volumes) and identical(result.parcels, parcels)

  var numbers = List<Size>(), offers = List<Set<Size>>(), known = Map<List<Size>, Size>()
  for volume in volumes {
    invariant every places, number in known {
      number < offers.size and every place: Size { offers[number].has(place) == places.has(place) }
    }

    places = offers_of(volume.title, parcels)
    number = copy known.get_or_insert(places, offers.size)
    if number == offers.size { offers.push(Set.of(places)) }
    numbers.push(number)
  }

  Markets { volumes, parcels, numbers, offers }
}

fn offers_of(title: Text, parcels: [Parcel]) -> List<Size> {
  claim every place: Size { result.has(place) == is_offered(title, place, parcels) }

  var places = List<Size>()
  for place, parcel in parcels {
    if parcel.titles.has(title) { places.push(place) }
  }

  places
}

pub fn Markets.count(self) -> Size { @offers.size }

// Returns, for each market, whether the volume at `quoting` may quote the others in it.
pub fn Markets.usable_by(self, quoting: Size) -> List<Bool> {
  require quoting < @volumes.size

  // No buyer is sent to a volume that they didn't buy, and no source is given up needlessly.
  spec title = @volumes[quoting].title
  claim every i, source in @volumes {
    (source.title == title or result.get(@numbers[i]) == true)
      == may_quote(@parcels, title, source.title)
  }

  own = @offers[@numbers[quoting]]
  @offers.map(other => not own.is_empty() and other.has_all(own))
}
