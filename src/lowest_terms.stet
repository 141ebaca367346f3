// Reduces a fraction if it comes out short. That takes little time even if its numbers are
// enormous, where finding their common factor would take far longer than a student's turn.
import big { Nat }
import ./effort { Effort }

pub data Ratio { top: Nat, bottom: Nat }

// Returns none if the reduced top or bottom would have over `max_bits` bits. `bottom` isn't 0.
pub fn lowest_terms(top: Nat, bottom: Nat, max_bits: Size, edit effort: Effort) -> Ratio? {
  if top.is_zero() { return Ratio { top, bottom: Nat.from_u64(1) } }
  if (top.bit_length() - bottom.bit_length()).abs() > max_bits { return none }

  // Short fractions are so far apart that the leading bits tell which one this could be.
  surplus = max(min(top.bit_length(), bottom.bit_length()) - (2 * max_bits + 8), 0)
  short = try last_short_convergent(top.shr(surplus), bottom.shr(surplus), max_bits, edit effort)

  effort.spend_on_words(top.limbs.size * short.bottom.limbs.size)
  effort.spend_on_words(bottom.limbs.size * short.top.limbs.size)
  if top.mul(short.bottom) == bottom.mul(short.top) { short } else { none }
}

// Follows Euclid's algorithm. Each quotient gives a *convergent*, which is a fraction in lowest
// terms that's longer than the last, and closer to top / bottom.
fn last_short_convergent(
  take top: Nat,
  take bottom: Nat,
  max_bits: Size,
  edit effort: Effort,
) -> Ratio? {
  (zero, one) = (Nat.zero(), Nat.from_u64(1))
  var earlier = Ratio { top: zero, bottom: one }, latest = Ratio { top: one, bottom: zero }
  while top.div_rem(bottom) is some(division) {
    effort.spend(2)
    next = Ratio {
      top: division.quotient.mul(latest.top).add(earlier.top),
      bottom: division.quotient.mul(latest.bottom).add(earlier.bottom),
    }

    if max(next.top.bit_length(), next.bottom.bit_length()) > max_bits { break }

    earlier = replace(edit latest, next)
    top = replace(edit bottom, division.remainder)
  }

  if latest.bottom.is_zero() { none } else { latest }
}
