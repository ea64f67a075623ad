// Writes an exact chance as a percentage, without rounding a risk or a hope away.
import big { Integer }
import ./odds { Chance }

// `tenths` counts tenths of a percent.
pub type Rounded = zero | nearly_zero | tenths(Int) | nearly_all | all

pub fn rounded(chance: Chance) -> Rounded {
  spec enough = chance.enough.value()
  spec possible = chance.possible.value()
  claim (result is :zero) == (enough == 0)
  claim (result is :all) == (enough != 0 and enough == possible)
  claim if possible > 0 and result is :nearly_zero { 2_000 * enough < possible }
  claim if possible > 0 and result is :nearly_all { 2_000 * enough >= 1_999 * possible }
  claim if result is :tenths(tenths) { 0 < tenths < 1_000 }
  claim if possible > 0 and result is :tenths(tenths) {
    -possible <= 2 * (tenths * possible - 1_000 * enough) <= possible
  }

  if chance.enough.is_zero() { return :zero }
  if chance.enough.compare(chance.possible) == 0 { return :all }
  nearest = chance.enough.mul_int(1_000).div_rounded(chance.possible, :half_up)?.to_int()
    else panic("there are no more good draws than draws")
  if nearest <= 0 {
    :nearly_zero
  } else if nearest >= 1_000 {
    :nearly_all
  } else {
    :tenths(nearest)
  }
}

// The number of percent, such as "72.5" or ">99.9".
pub fn figure(chance: Chance) -> Text {
  claim (result == "0") == (rounded(chance) is :zero)
  claim (result == "100") == (rounded(chance) is :all)

  match rounded(chance) {
    :zero => "0"
    :nearly_zero => "<0.1"
    :tenths(tenths) => "{tenths / 10}.{tenths % 10}"
    :nearly_all => ">99.9"
    :all => "100"
  }
}

pub fn text(chance: Chance) -> Text { "{figure(chance)}%" }

// A count of draws, such as "13,983,816".
pub fn with_commas(count: Integer) -> Text {
  digits = count.decimal()
  var grouped = ""
  for at, digit in digits.bytes {
    if at > 0 and (digits.size - at) % 3 == 0 { grouped.push(',') }
    grouped.push_char(Char(digit))
  }

  grouped
}
