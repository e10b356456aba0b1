// Each file is given as its names, with spaces between them.
fn describe(files: [Str]) -> Text {
  names = files.map(file => file.words().map(name => "{name}"))
  current(names).map(spot => "{names[spot.file][spot.entry]}{spot.file}").join(" ")
}

expect describe(["a b"]) == "a0 b0"
expect describe(["b d", "a c d"]) == "a1 b0 c1 d1"
expect describe(["a b", "/a", "/b"]) == ""
expect describe(["a", "/a", "a"]) == "a2"

// A document can give way to a folder of the same name.
expect describe(["a a.txt", "a/b /a"]) == "a.txt0 a/b1"
