fn reads_back(name: Str) -> Bool {
  written = "{quote(name)} > \"next\""
  read_quoted(written) is some((found, rest)) and found == name and rest == ` > "next"`
}

test "any name reads back" (name: Text) { expect reads_back(name) }

test "every character reads back, after a backslash too" {
  for block in 0..0x1100 {
    var name = ""
    for code in block * 0x100..(block + 1) * 0x100 {
      if Char.of(u32(code)) is some(char) { name.add("{char}\\{char}") }
    }

    expect reads_back(name)
  }
}

const pieces: List<Str> = [
  "",
  `\`,
  `"`,
  "u",
  `u{`,
  `u{5c}`,
  `x{fe}`,
  "u0041",
  `}`,
  "\n",
  "\u{9b}",
  "\u{10fefe}",
]

test "a name that looks like an escape reads back" {
  pairs = pieces.flat_map(first => pieces.map(second => "{first}{second}"))
  for start in pairs {
    for end in pairs { expect reads_back("{start}{end}") }
  }
}

test "a name that quote wouldn't have written is refused" {
  unclosed: List<Str> = ["", "a", `"`, `"a`, `"a\"`, `"a\`, ` "a"`]
  bad_escapes: List<Str> = [`"\q"`, `"\é"`, `"\u{d800}"`, `"\u{9b"`, `"\x{7fffffffffffffff}"`]
  other_spellings: List<Str> = [`"\u0041"`, `"\u{41}"`, `"\u{22}"`, "\"\t\"", "\"\u{9b}\""]
  for text in unclosed + bad_escapes + other_spellings { expect read_quoted(text) is none }
}
