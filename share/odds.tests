// The chance as text, such as "7/10", without reducing the fraction.
fn fraction(topics: Size, prepared: Size, drawn: Int, answered: Int) -> Text {
  chance = chance_for(List.filled_by(topics, i => i < prepared), Format { drawn, answered })
  "{chance.enough}/{chance.possible}"
}

expect fraction(topics: 5, prepared: 3, drawn: 3, answered: 2) == "7/10"
expect fraction(topics: 5, prepared: 1, drawn: 3, answered: 2) == "0/10"
expect fraction(topics: 5, prepared: 4, drawn: 3, answered: 2) == "10/10"
expect fraction(topics: 49, prepared: 6, drawn: 6, answered: 3) == "260624/13983816"

// A list that's shorter than the draw has no possible draws.
expect fraction(topics: 2, prepared: 2, drawn: 3, answered: 1) == "0/0"

// Python's math.comb gave these.
expect fraction(topics: 300, prepared: 150, drawn: 20, answered: 10)
  == "4434145507706207059578279272805/7500433758922134083130376809510"

test "the formula agrees with trying every draw from ten topics" (ticked: u16, a: u8, b: u8) {
  drawn = Int(a) % 10 + 1
  format = Format { drawn, answered: Int(b) % drawn + 1 }
  var enough = 0, possible = 0
  for draw in 0..1024 {
    if u16(draw).count_ones() != drawn { continue }
    possible += 1
    if (u16(draw) & ticked).count_ones() >= format.answered { enough += 1 }
  }

  chance = chance_for(List.filled_by(10, i => ((Int(ticked) >> i) & 1) == 1), format)
  expect chance == Chance { enough: Integer.from_int(enough), possible: Integer.from_int(possible) }
}

test "one more topic never hurts, and certainty comes just when it's said to" (
  extra: u8,
  a: u8,
  b: u8,
) {
  drawn = Int(a) % 20 + 1
  (format, count) = (Format { drawn, answered: Int(b) % drawn + 1 }, drawn + Int(extra) % 20)
  for prepared in 0..count {
    chance = chance_with(prepared, count - prepared, format)
    expect gain_from_one_more(prepared, count - prepared, format).enough.sign() >= 0
    expect chance.enough.is_zero() == (prepared < format.answered)
    expect (chance.enough == chance.possible) == (prepared >= needed_to_be_certain(count, format))
  }
}
