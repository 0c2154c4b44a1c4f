import ./samples { word }
import ./tone_order { low_mid_high }

fn is_ascending(words: [Str], order: ToneOrder = low_mid_high) -> Bool {
  keys = words.map(typed => SortKey.of(word(typed), order))
  every at in 1..keys.size { keys[at - 1] < keys[at] }
}

test "the alphabet is in order" {
  expect is_ascending("a b d e ẹ f g gb h i j k l m n o ọ p r s ṣ t u w y".words().list())
}

test "gb and the dotted letters come after every word with the plain letter" {
  expect is_ascending(["ga", "gùn", "gba", "ha"])
  expect is_ascending(["ewu", "ẹba", "owú", "ọba", "sùn", "ṣá"])
}

test "a word comes before the longer ones that begin with it" {
  expect is_ascending(["bá", "bàbà", "babaláwo"])
}

test "a later letter counts for more than an earlier tone" (order: ToneOrder) {
  expect is_ascending(["ába", "àbẹ", "abi", "ábo"], order)
}

test "tones decide from left to right, in the chosen order" {
  expect is_ascending(["ìgbà", "ìgbá", "igbà", "igba", "igbá"])
  high_first = ToneOrder { first: :high, second: :mid, third: :low }
  expect is_ascending(["igbá", "igba", "igbà", "ìgbá", "ìgbà"], high_first)
  mid_first = ToneOrder { first: :mid, second: :low, third: :high }
  expect is_ascending(["igba", "igbà", "igbá", "ìgbà", "ìgbá"], mid_first)
}

test "hyphens, spaces and capitals count for less than letters and tones" {
  expect is_ascending(["ilé-Ayé", "ilébà", "Ilé ìwè", "iléìwé"])
}

test "ties go to solid, spaced and hyphenated, then to small letters, then to no macron" {
  expect is_ascending(["iléìwé", "Iléìwé", "ilé ìwé", "ilé Ìwé", "Ilé ìwé", "ilé-ìwé"])
  expect is_ascending(["a", "a-", "-a"])
  expect is_ascending(["gba", "gBa", "Gba", "GBa"])
  expect is_ascending(["nkọ", "nkọ̄", "n̄kọ", "Nkọ"])
}

test "numbers count last: unnumbered first, and then by value" {
  expect is_ascending([
    "nkọ", "nkọ1", "nkọ²", "nkọ10", "nkọ99", "nkọ̄", "nkọ̄1", "Nkọ", "n kọ", "nkọ́",
  ])
}
