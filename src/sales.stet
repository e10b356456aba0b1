// Which collections are sold together, and so which of them may quote which.

pub data Bundle { name: Text, collections: Set<Text> }

// The collections that a list may name.
pub type Known = in_library(Set<Text>) | issued(Set<Text>)

pub data InvalidBundle { line_number: Int, problem: Problem }

pub type Problem =
  | no_name
  | bundle_or_comment
  | hidden_line
  | repeated_name(Text)
  | missing_collection_name
  | unknown_collection(Text)
  | never_issued(Text)

InvalidBundle is Shown {
  fn text(self) -> Text {
    explanation = match @problem {
      :no_name => "expected a bundle such as \"name: collection, collection\""
      :bundle_or_comment => "a bundle's name can't begin with #, "
        + "so put a space after the # for a comment, or else rename the bundle"
      :hidden_line => "this comment goes on after an unusual line break, such as a lone CR, "
        + "so use an ordinary one"
      :repeated_name(name) => "there's already a bundle named \"{name}\""
      :missing_collection_name => "a collection's name is missing"
      :unknown_collection(name) => "the library has no collection named \"{name}\""
      :never_issued(name) => "the issued files have no collection named \"{name}\""
    }

    "line {@line_number} of the bundles: {explanation}"
  }
}

pub data UnknownBundle { name: Text }

UnknownBundle is Shown {
  fn text(self) -> Text { "the list has no bundle named \"{@name}\"" }
}

// Reads a list that has a line such as "tax-practice: statutes, tax" for each bundle. Blank lines
// and comments are ignored.
pub fn parse(text: Str, known: Known) -> List<Bundle> {
  // No bundle on the list is overlooked, or taken to have other collections than it does.
  claim if succeeds {
    every line in text.trim_prefix("\u{feff}").lines() {
      line.is_blank() or is_comment(line) or any bundle in result { lists(line, bundle) }
    }
  }

  // No bundle is made up, or given another's name.
  claim if succeeds {
    every bundle in result { offers(text, bundle) }
  }

  var bundles = List<Bundle>(), names = Set<Text>()
  for index, line in text.trim_prefix("\u{feff}").lines() {
    line_number = index + 1
    parsed = parse_line(line, known) catch problem { fail InvalidBundle { line_number, problem } }
    bundle = parsed else continue
    if not names.add(bundle.name) {
      fail InvalidBundle { line_number, problem: :repeated_name(bundle.name) }
    }

    bundles.push(bundle)
  }

  bundles
}

// A line of the list has the bundle's name, and just its collections.
pub spec fn offers(text: Str, bundle: Bundle) -> Bool {
  any line in text.trim_prefix("\u{feff}").lines() {
    is_named(line, bundle) and lists(line, bundle)
  }
}

spec fn is_named(line: Str, bundle: Bundle) -> Bool { line.cut(':').0.trim() == bundle.name }

// It begins with #, and either has no colon, or has a space or a tab after its opening # signs.
// It doesn't go on to what could be shown as another line.
spec fn is_comment(line: Str) -> Bool {
  opaque

  (indent, some(rest)) = line.cut('#') else return false
  is_spaced = any at in 0..rest.size {
    rest[at] is ' ' | '\t' and every earlier in 0..at { rest[earlier] == '#' }
  }

  indent.is_blank() and (not line.has(':') or is_spaced) and not hides_a_line(rest)
}

spec fn hides_a_line(comment: Str) -> Bool {
  chars = utf8_chars(comment)
  any at, code in chars {
    code is 0x0b | 0x0c | 0x0d | 0x85 | 0x2028 | 0x2029
      and any later in at + 1..chars.size { not is_blank_char(chars[later]) }
  }
}

// The bundle has just the collections that are named after the line's colon.
spec fn lists(line: Str, bundle: Bundle) -> Bool {
  opaque

  (_, some(members)) = line.cut(':') else return false
  every name: Text {
    bundle.collections.has(name)
      == any member in members.split(',').list() { member.trim() == name }
  }
}

// Returns none for a blank line or a comment.
fn parse_line(line: Str, known: Known) -> Bundle? {
  claim if succeeds and result is none { line.is_blank() or is_comment(line) }
  claim if succeeds and result is some(bundle) { is_named(line, bundle) and lists(line, bundle) }

  (before, after_sign) = line.cut('#')
  if not before.is_blank() { return parse_bundle(line, known) }

  rest = try after_sign
  is_spaced = rest.get(rest.bytes.skip(0, "#")) is some(' ' | '\t')
  if line.has(':') and not is_spaced { fail Problem.bundle_or_comment }
  if goes_on_after_break(rest) { fail Problem.hidden_line }
  none
}

// An editor may begin a new line after any of these, though only an LF ends one here.
fn goes_on_after_break(comment: Str) -> Bool {
  claim result == hides_a_line(comment)

  chars = comment.char_list()
  first = chars.find_where(c => c is '\r' | '\u{b}' | '\u{c}' | '\u{85}' | '\u{2028}' | '\u{2029}')
    else return false
  chars[first + 1..].any(c => not "{c}".is_blank())
}

fn parse_bundle(line: Str, known: Known) -> Bundle {
  claim if succeeds { is_named(line, result) and lists(line, result) }

  (name, some(members)) = line.cut(':') else fail Problem.no_name
  if name.is_blank() { fail Problem.no_name }

  var collections = Set<Text>()
  for member in members.split(',').list() {
    collection = member.trim()
    if collection.is_empty() { fail Problem.missing_collection_name }
    known.refuse_if_lacking(collection)
    collections.add(collection)
  }

  Bundle { name: name.trim(), collections }
}

fn Known.refuse_if_lacking(self, collection: Str) fails Problem {
  match self {
    :in_library(names) => if not names.has(collection) { fail :unknown_collection(collection) }
    :issued(names) => if not names.has(collection) { fail :never_issued(collection) }
  }
}

// Returns the collections that `quoting` may quote, which are those that all of its buyers have.
pub fn usable_sources(bundles: [Bundle], quoting: Text) -> Set<Text> {
  // No buyer is sent to a collection that they didn't buy.
  claim every bundle in bundles {
    if bundle.collections.has(quoting) {
      every source in result { bundle.collections.has(source) }
    }
  }

  // No source is given up without a bundle that lacks it.
  claim if is_sold(bundles, quoting) {
    every source: Text {
      if comes_with(bundles, source, quoting) { result.has(source) }
    }
  }

  // A collection that's in no bundle stands alone.
  claim if not is_sold(bundles, quoting) {
    every source: Text { result.has(source) == (source == quoting) }
  }

  first =
    bundles.find_where(bundle => bundle.collections.has(quoting)) else return Set.of([quoting])

  var sources = copy bundles[first].collections
  for bundle in bundles {
    if bundle.collections.has(quoting) { sources = sources.intersection(bundle.collections) }
  }

  sources
}

spec fn is_sold(bundles: [Bundle], collection: Text) -> Bool {
  any bundle in bundles { bundle.collections.has(collection) }
}

spec fn comes_with(bundles: [Bundle], source: Text, quoting: Text) -> Bool {
  every bundle in bundles {
    if bundle.collections.has(quoting) { bundle.collections.has(source) }
  }
}

// Returns the collections in the order that they're packed. A reference only points backward, so
// the most widely sold come first, which puts each after all the sources that are sold more widely.
// Those that are sold in the same bundles end up side by side, in the order that they were listed.
pub fn packing_order(bundles: [Bundle], collections: [Text]) -> List<Text> {
  var keys = collections.map(name => {
    places = bundles.map(bundle => bundle.collections.position(name))
    is_absent = places.map(place => place is none)
    (is_absent.count(absent => absent), is_absent, places.filter_map(place => place), copy name)
  })

  keys.sort()
  keys.map(key => key.3)
}
