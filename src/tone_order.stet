// The order that the editors chose for the three tones.
import ./alphabet { Tone }

pub data ToneOrder { first: Tone, second: Tone, third: Tone }
  where first != second and first != third and second != third

pub const low_mid_high = ToneOrder { first: :low, second: :mid, third: :high }

pub fn ToneOrder.rank(self, tone: Tone) -> u8 {
  claim [@first, @second, @third].get(result) == tone

  if tone == @first { 0 } else if tone == @second { 1 } else { 2 }
}

// It's written as in "low,mid,high".
pub ToneOrder is Shown, FromText {
  misfit = "must name low, mid and high once each, as in high,mid,low"

  fn text(self) -> Text { "{@first.name},{@second.name},{@third.name}" }

  fn read(text: Str) -> ToneOrder? {
    tones = text.split(',').map(name => Tone.from_name(name.trim()))
    [some(first), some(second), some(third)] = tones else return none
    if first == second or first == third or second == third { return none }
    ToneOrder { first, second, third }
  }
}

test "an order reads back as it's written" (order: ToneOrder) {
  expect ToneOrder.read("{order}") == order
}

test "an order has to name each tone once" {
  text = each("", "low,mid", "low,mid,low", "low,mid,high,low", "low,mid,rising")
  expect ToneOrder.read(text) is none
}
