import random

fn known() -> Known {
  :in_library(Set.of(["statutes", "tax", "family law", "drafts"]))
}

const offers = """
  # What we sell
  tax practice: statutes, tax

  family practice :family law,statutes
  everything: tax, family law, statutes, tax
  """

test "a list of bundles is read" {
  expect parse(offers, known()) == [
    Bundle { name: "tax practice", collections: Set.of(["statutes", "tax"]) },
    Bundle { name: "family practice", collections: Set.of(["statutes", "family law"]) },
    Bundle { name: "everything", collections: Set.of(["statutes", "tax", "family law"]) },
  ]
  expect parse("", known()).is_empty()
  expect parse("\u{feff}# Saved on Windows\r\na: tax\r\n", known())
    == [Bundle { name: "a", collections: Set.of(["tax"]) }]
}

test "a mistake in the list is reported with its line" {
  expect parse("tax", known()) fails InvalidBundle { line_number: 1, problem: :no_name }
  expect parse("\n : tax", known()) fails InvalidBundle { line_number: 2, problem: :no_name }
  expect parse("a:", known()) fails InvalidBundle { problem: :missing_collection_name, .. }
  expect parse("a: tax,", known()) fails InvalidBundle { problem: :missing_collection_name, .. }
  expect parse("a: Tax", known()) fails InvalidBundle { problem: :unknown_collection("Tax"), .. }
  expect parse("a: tax", :issued(Set())) fails InvalidBundle { problem: :never_issued("tax"), .. }
  expect parse("a: tax\na: statutes", known()) fails InvalidBundle {
    line_number: 2,
    problem: :repeated_name("a"),
  }
}

test "the rarer kinds of white space are part of a collection's name" {
  name = "tax" + each("\u{b}", "\u{a0}", "\u{feff}")
  expect parse("a: {name}", known()) fails InvalidBundle { problem: :unknown_collection(_), .. }
  expect parse("a: {name}", :in_library(Set.of([name])))[0].collections == Set.of([name])
}

type LineKind = blank | note | commented_out | bundle | ambiguous

const plain_margins: List<Text> = ["", "", " ", "\t ", "\u{c}"]
const margins: List<Text> = plain_margins + ["\u{b}", "\u{a0}", "\u{feff}"]

// `name` is one that no other line has.
fn invent_line(kind: LineKind, name: Str, edit rng: random.Rng) -> Text {
  signs = "#".repeat(1 + rng.below(3))
  members = pick(["tax", " statutes, tax", "", " # nothing that we sell"], edit rng)
  line: Text = match kind {
    :blank => ""
    :note => signs + pick(["", name, " {name}", "-----"], edit rng)
    :commented_out =>
      signs + pick([" ", "\t"], edit rng) + pick(["", name], edit rng) + ":{members}"
    :bundle => "{name}: tax"
    :ambiguous => signs + pick(["", name, "-# ", "\u{a0}", "\u{c}"], edit rng) + ":{members}"
  }

  // At the end of a bundle, the rarer kinds of white space are part of a collection's name.
  ending = if kind is :bundle { pick(plain_margins, edit rng) } else { pick(margins, edit rng) }
  pick(margins, edit rng) + line + ending + pick(["\n", "\r\n"], edit rng)
}

fn pick(choices: [Text], edit rng: random.Rng) -> Text { choices[rng.below(choices.size)] }

test "a list gives all of its bundles, or is refused at its first ambiguous line" (
  kinds: List<LineKind>,
  seed: u32,
) {
  var rng = random.new(seed), text = "", bundle_count = 0
  for index, kind in kinds {
    text += invent_line(kind, "seller #{index}", edit rng)
    if kind is :bundle { bundle_count += 1 }

    if kinds[..index + 1].find(:ambiguous) is some(first) {
      expect refused_line(text) == first + 1
    } else {
      expect parse(text, known()).map(bundle => bundle.collections)
        == List.filled(bundle_count, Set.of(["tax"]))
    }
  }
}

const line_breaks: List<Text> = ["\r", "\u{b}", "\u{c}", "\u{85}", "\u{2028}", "\u{2029}"]

type Part = line_break | space | words

test "a comment is refused just if an editor could show some of its words on another line" (
  parts: List<Part>,
  seed: u32,
) {
  var rng = random.new(seed), comment = pick(margins + line_breaks, edit rng) + "# "
  for part in parts {
    comment += match part {
      :line_break => pick(line_breaks, edit rng)
      :space => pick(["", " ", "\t", "\u{a0}", "\u{3000}"], edit rng)

      // In UTF-8, the last two end as U+0085 and U+2028 do.
      :words => pick(["note", "solo: tax", "#", "Å", "è"], edit rng)
    }
  }

  hides_words = parts.find(:line_break) is some(first) and parts[first..].has(:words)
  text = "all: tax\n" + comment + pick(["", "\n", "\r\nacts: statutes"], edit rng)
  expect refused_line(text) == if hides_words { some(2) } else { none }
}

fn refused_line(text: Str) -> Int? {
  _ = parse(text, known()) catch e { return e.line_number }
  none
}

test "being sold together once isn't enough to quote" {
  bundles = parse(offers, known())
  expect usable_sources(bundles, "tax") == Set.of(["tax", "statutes"])
  expect usable_sources(bundles, "statutes") == Set.of(["statutes"])
  expect usable_sources(bundles, "drafts") == Set.of(["drafts"])
}

test "the most widely sold collections are packed first" {
  order = packing_order(parse(offers, known()), ["drafts", "family law", "statutes", "tax"])
  expect order == ["statutes", "tax", "family law", "drafts"]
}

test "collections that are always sold together are packed as they were first listed" {
  bundles = parse("a: tax, statutes, drafts\nb: drafts, statutes, tax", known())
  expect packing_order(bundles, ["drafts", "statutes", "tax"]) == ["tax", "statutes", "drafts"]
}

type Name = a | b | c | d

test "a source comes after a collection only if each may quote the other" (
  offered: List<List<Name>>,
) {
  bundles =
    offered.map(names => Bundle { name: "", collections: Set.of(names.map(name => "{name.name}")) })

  order = packing_order(bundles, ["d", "c", "b", "a"])
  expect order.sorted() == ["a", "b", "c", "d"]
  for position, quoting in order {
    for later in order[position + 1..] {
      if usable_sources(bundles, quoting).has(later) {
        expect usable_sources(bundles, later).has(quoting)
      }
    }
  }
}
