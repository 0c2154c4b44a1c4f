import ./samples { word }
import ./tone_order { low_mid_high }

// Returns the reason, if `earlier` is found to come first whichever way round they're given.
fn reason(earlier: Str, later: Str) -> Reason? {
  found = try compare(word(earlier), word(later), low_mid_high)
  if compare(word(later), word(earlier), low_mid_high) != found { return none }
  if found.earlier == word(earlier) { found.reason } else { none }
}

test reason {
  "gùn", "gba"   => :letter(0)
  "ágbo", "àgbọ" => :letter(2)
  "bá", "bàbá"   => :letter(2)
  "igbà", "igbá" => :tone(2)
  "A-bà", "aba"  => :tone(2)
  "Ab", "a-b"    => :layout(1)
  "a", "a-"      => :layout(1)
  "ọ̀ṣun", "Ọ̀ṣun" => :capitals
  "nkọ", "n̄kọ"   => :macron
  "gBa", "Gba"   => :capitals
  "n̄kọ", "Nkọ"   => :capitals
  "nkọ̄", "n̄kọ"   => :macron
  "ọ", "ọ̄"       => :macron
  "ọ2", "ọ̄1"     => :macron
  "ọ2", "Ọ1"     => :capitals
  "ọ", "ọ1"      => :number
  "ọ²", "ọ10"    => :number
}

expect compare(word("il\u{e9}"), word("ile\u{301}"), low_mid_high) is none
