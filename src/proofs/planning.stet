// Why a plan keeps the rules. The planner notes a depth for each byte, which is always more than
// that of the byte that it quotes, and it only quotes bytes whose depth is under the limit.
part of planner

// ## What the planner knows

spec fn Reference.distance(self) -> Int { @at - @source }

spec fn are_noted(references: [Reference], origins: Runs<Origin>, max_depth: Int) -> Bool {
  opaque

  are_in_order(references)
    and (every reference in references { is_deeper_than_source(reference, origins) })
    and every position: Size {
      origin = origins.at(position)
      origin.depth <= max_depth
        and if position < origin.end {
          any reference in references {
            reference.at <= position
              and reference.end() == origin.end
              and reference.distance() == origin.distance
          }
        }
    }
}

spec fn is_deeper_than_source(reference: Reference, origins: Runs<Origin>) -> Bool {
  reference.distance() > 0 and every position in reference.at..reference.end() {
    origins.at(position).depth > origins.at(position - reference.distance()).depth
  }
}

spec fn Planner.is_planned_before(self, end: Int) -> Bool {
  every reference in @references { reference.end() <= end }
}

spec fn Planner.is_ready_for(self, volume: Volume) -> Bool {
  @library.volumes.get(@current) == volume and every i, source in @library.volumes {
    if @markets.numbers.get(i) is some(market) and @is_usable.get(market) == true {
      may_quote(@parcels, volume.title, source.title)
    }
  }
}

// ## What may be quoted

spec fn is_repeated(text: [u8], at: Int, source: Int, length: Int) -> Bool {
  every position in at..at + length { text.get(position) == text.get(position - at + source) }
}

spec fn is_shallow(origins: Runs<Origin>, start: Int, end: Int, max_depth: Int) -> Bool {
  every position in start..end { origins.at(position).depth < max_depth }
}

spec fn Planner.can_quote(self, volume: Volume, at: Int, source: Int, length: Int) -> Bool {
  opaque

  length > 0
    and source + length <= at
    and volume.has_passage(at, length)
    and is_repeated(@library.text, at, source, length)
    and is_shallow(@origins, source, source + length, @max_depth)
    and any quoted in @library.volumes {
      quoted.has_passage(source, length) and may_quote(@parcels, volume.title, quoted.title)
    }
}

spec fn Planner.can_add(self, reference: Reference) -> Bool {
  reference.is_allowed(@library, @parcels)
    and is_shallow(@origins, reference.source, reference.source + reference.length, @max_depth)
}

proof fn original_can_be_added(planner: Planner, reference: Reference) {
  spec origin = planner.origins.at(reference.source)

  require planner.can_add(reference), reference.source + reference.length <= origin.end

  claim origin.distance <= reference.source
    and planner.can_add(Reference { ..reference, source: reference.source - origin.distance })
}

// ## Adding a reference

// The origins are as they were before the reference, and are noted for it up to `end`.
spec fn is_noted_until(
  end: Int,
  reference: Reference,
  before: Runs<Origin>,
  origins: Runs<Origin>,
) -> Bool {
  (every position in 0..reference.at { origins.at(position) == before.at(position) })
    and every position in reference.at..end {
      origin = origins.at(position)
      origin.depth == before.at(position - reference.distance()).depth + 1
        and origin.distance == reference.distance()
        and origin.end == reference.end()
    }
}

proof fn reference_is_noted(
  references: [Reference],
  reference: Reference,
  before: Runs<Origin>,
  origins: Runs<Origin>,
  max_depth: Int,
) {
  require are_noted(references, before, max_depth),
    every earlier in references { earlier.end() <= reference.at }
  require reference.length > 0, reference.source + reference.length <= reference.at
  require is_shallow(before, reference.source, reference.source + reference.length, max_depth)
  require is_noted_until(reference.end(), reference, before, origins)
  require every position: Size {
    if position >= reference.end() { origins.at(position) == Origin {} }
  }

  claim are_noted(references + [reference], origins, max_depth)
}

proof fn chain_is_noted(
  references: [Reference],
  origins: Runs<Origin>,
  max_depth: Int,
  position: Size,
) {
  require are_noted(references, origins, max_depth)
  decreases position
  claim chain_length(references, position) <= origins.at(position).depth <= max_depth

  if references.first_where(each => each.at <= position < each.end()) is some(reference) {
    chain_is_noted(references, origins, max_depth, position - reference.distance())
  }
}
