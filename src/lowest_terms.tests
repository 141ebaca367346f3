import random { Rng }

fn reduce(top: Nat, bottom: Nat, max_bits: Size) -> Ratio? {
  var turn = Effort {}
  lowest_terms(top, bottom, max_bits, edit turn)
}

fn plainly_reduce(top: Nat, bottom: Nat, max_bits: Size) -> Ratio? {
  common = top.gcd(bottom)
  ratio = Ratio {
    top: (try top.div_rem(common)).quotient,
    bottom: (try bottom.div_rem(common)).quotient,
  }

  if max(ratio.top.bit_length(), ratio.bottom.bit_length()) <= max_bits { ratio } else { none }
}

test "every small fraction is reduced just if it comes out short, whatever its common factor" {
  common = each(Nat.from_u64(1), Nat.from_u64(3).pow(9), Nat.from_u64(7).pow(99))
  for p in 0..=70 {
    for q in 1..=70 {
      (top, bottom) = (Nat.from_u64(u64(p)).mul(common), Nat.from_u64(u64(q)).mul(common))
      expect reduce(top, bottom, 5) == plainly_reduce(top, bottom, 5)
    }
  }
}

// A number of just this many bits.
fn draw_number(edit rng: Rng, bits: Size) -> Nat {
  bytes = List.filled_by(bits / 8 + 1, _ => u8(rng.below(256)))
  Nat.from_bytes(bytes).low_bits(bits - 1).add(Nat.from_u64(1).shl(bits - 1))
}

test "long fractions near the limit are reduced as by their greatest common divisor" (seed: u64) {
  var rng = random.new(seed)
  sizes = [1, 2, 300, 665, 666, 667, 668]
  common = draw_number(edit rng, 1 + rng.below(4_000))
  top = draw_number(edit rng, sizes[rng.below(sizes.size)]).mul(common)
  bottom = draw_number(edit rng, sizes[rng.below(sizes.size)]).mul(common)
  expect reduce(top, bottom, 666) == plainly_reduce(top, bottom, 666)

  // This has the same leading bits.
  near = top.add(Nat.from_u64(1))
  expect reduce(near, bottom, 666) == plainly_reduce(near, bottom, 666)
}

test "an enormous fraction takes about a turn, whether or not it comes out short" {
  var rng = random.new(1), turn = Effort {}
  (a, b) = (draw_number(edit rng, 330_000), draw_number(edit rng, 330_000))
  expect lowest_terms(a, b, 666, edit turn) is none
  expect -1_000 < turn.units < 1_000

  (p, q) = (Nat.from_u64(2).pow(600), Nat.from_u64(3).pow(400))
  expect reduce(a.mul(p), a.mul(q), 666) == Ratio { top: p, bottom: q }
}
