fn known() -> Set<Text> { Set.of(["statutes", "tax", "family law", "drafts"]) }

const offers = """
  # What we sell
  tax practice: statutes, tax

  family practice :family law,statutes
  everything: tax, family law, statutes, tax
  """

test "a list of bundles is read" {
  expect parse(offers, known()) == [
    Bundle { name: "tax practice", collections: Set.of(["statutes", "tax"]) },
    Bundle { name: "family practice", collections: Set.of(["statutes", "family law"]) },
    Bundle { name: "everything", collections: Set.of(["statutes", "tax", "family law"]) },
  ]
  expect parse("", known()).is_empty()
  expect parse("\u{feff}# Saved on Windows\r\na: tax\r\n", known())
    == [Bundle { name: "a", collections: Set.of(["tax"]) }]
}

test "a mistake in the list is reported with its line" {
  expect parse("tax", known()) fails InvalidBundle { line_number: 1, problem: :no_name }
  expect parse("\n : tax", known()) fails InvalidBundle { line_number: 2, problem: :no_name }
  expect parse("a:", known()) fails InvalidBundle { problem: :missing_collection_name, .. }
  expect parse("a: tax,", known()) fails InvalidBundle { problem: :missing_collection_name, .. }
  expect parse("a: Tax", known()) fails InvalidBundle { problem: :unknown_collection("Tax"), .. }
  expect parse("a: tax\na: statutes", known()) fails InvalidBundle {
    line_number: 2,
    problem: :repeated_name("a"),
  }
}

test "being sold together once isn't enough to quote" {
  bundles = parse(offers, known())
  expect usable_sources(bundles, "tax") == Set.of(["tax", "statutes"])
  expect usable_sources(bundles, "statutes") == Set.of(["statutes"])
  expect usable_sources(bundles, "drafts") == Set.of(["drafts"])
}

test "the most widely sold collections are packed first" {
  order = packing_order(parse(offers, known()), ["drafts", "family law", "statutes", "tax"])
  expect order == ["statutes", "tax", "family law", "drafts"]
}

test "collections that are always sold together are packed as they were first listed" {
  bundles = parse("a: tax, statutes, drafts\nb: drafts, statutes, tax", known())
  expect packing_order(bundles, ["drafts", "statutes", "tax"]) == ["tax", "statutes", "drafts"]
}

type Name = a | b | c | d

test "a source comes after a collection only if each may quote the other" (
  offered: List<List<Name>>,
) {
  bundles =
    offered.map(names => Bundle { name: "", collections: Set.of(names.map(name => "{name.name}")) })

  order = packing_order(bundles, ["d", "c", "b", "a"])
  expect order.sorted() == ["a", "b", "c", "d"]
  for position, quoting in order {
    for later in order[position + 1..] {
      if usable_sources(bundles, quoting).has(later) {
        expect usable_sources(bundles, later).has(quoting)
      }
    }
  }
}
