// Why the hash adds up.
part of hashing

proof fn hashes_add_up(hashing: Hashing, x: Sum, y: Sum) {
  spec modulus = max(hashing.slice_count * hashing.offset_count, 1)
  spec sum = hashing.hash(x) + hashing.hash(y)
  claim 0 <= hashing.hash(x) < modulus and 0 <= hashing.hash(y) < modulus
  claim hashing.hash(x.plus(y)) == if sum < modulus { sum } else { sum - modulus }

  remainders_add_up(
    hashing.factors.combine(x.quantity, x.value),
    hashing.factors.combine(y.quantity, y.value),
    modulus,
  )
}

proof fn remainders_add_up(a: Int, b: Int, modulus: Int) {
  require modulus > 0
  claim (a + b).floor_mod(modulus)
    == a.floor_mod(modulus)
      + b.floor_mod(modulus)
      - if a.floor_mod(modulus) + b.floor_mod(modulus) < modulus { 0 } else { modulus }
}

proof fn digits_are_the_place(hashing: Hashing, sum: Sum, slice: Int, offset: Int) {
  require 0 <= slice < hashing.slice_count,
    offset >= 0,
    hashing.hash(sum) == slice + hashing.slice_count * offset
  claim hashing.slice_of(sum) == slice and hashing.offset_of(sum) == offset
}

// Places add up as two-digit numbers do, with a carry from the slice to the offset.
pub proof fn places_add_up(hashing: Hashing, x: Sum, y: Sum) {
  spec slice = hashing.slice_of(x) + hashing.slice_of(y)
  spec offset = hashing.offset_of(x)
    + hashing.offset_of(y)
    + if slice < hashing.slice_count { 0 } else { 1 }

  require hashing.slice_count > 0, hashing.offset_count > 0

  claim 0 <= hashing.slice_of(y) < hashing.slice_count
    and 0 <= hashing.offset_of(y) < hashing.offset_count
  claim hashing.slice_of(x.plus(y))
    == if slice < hashing.slice_count { slice } else { slice - hashing.slice_count }
  claim hashing.offset_of(x.plus(y))
    == if offset < hashing.offset_count { offset } else { offset - hashing.offset_count }

  hashes_add_up(hashing, x, y)
  digits_are_the_place(
    hashing,
    x.plus(y),
    if slice < hashing.slice_count { slice } else { slice - hashing.slice_count },
    if offset < hashing.offset_count { offset } else { offset - hashing.offset_count },
  )
}

proof fn multiples_are_unseen(hashing: Hashing, unseen: Sum) {
  claim if hashing.hash(unseen) == 0 { hashing.is_blind_to(unseen.negated()) }

  if hashing.hash(unseen) == 0 {
    hashes_add_up(hashing, unseen, unseen.negated())
    prove every sum: Sum {
      hashing.hash(sum.plus(unseen.negated())) == hashing.hash(sum)
    } by {
      hashes_add_up(hashing, sum, unseen.negated())
    }
  }
}

pub proof fn lines_are_ignored(hashing: Hashing, x: Sum, y: Sum) {
  claim if x.quantity == y.quantity and x.value == y.value {
    hashing.slice_of(x) == hashing.slice_of(y) and hashing.offset_of(x) == hashing.offset_of(y)
  }
}
