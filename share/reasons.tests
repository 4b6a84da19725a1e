// Unicode calls these letters, but they're drawn as nothing: four Hangul fillers and two blank
// hieroglyphs.
const blank_letters: [Int] = [0x115f, 0x1160, 0x3164, 0xffa0, 0x13441, 0x13442]

fn characters_in(category: Str) -> List<Char> {
  ranges = unicode.category_ranges(category) else panic("that isn't a category")
  var found = List<Char>()
  for i in 0..ranges.size by 2 {
    for code in ranges[i]..=ranges[i + 1] { found.push(Char.of(code) else continue) }
  }

  found
}

test "of all the characters that there are, just the letters and digits that show make a reason" {
  set_time_limit(2m)
  category = each("L", "Nd", "Nl", "No", "M", "P", "S", "Z", "C")
  for c in characters_in(category) {
    is_legible = category is "L" | "Nd" and not blank_letters.has(Int(c))
    expect is_visible("{c}") == is_legible
    expect is_visible("\u{2800}{c}{c} -") == is_legible
  }
}
