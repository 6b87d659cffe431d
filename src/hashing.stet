// A hash that adds up: the place of two subsets together follows from the place of each. So all the
// subsets that fall in one slice of the hashes can be listed without looking at the others.
import ./amounts { Factors, Totals }

// Totals are hashed to a multiple of the quantity plus a multiple of the value, modulo
// `slice_count * offset_count`.
pub data Hashing { factors: Factors, slice_count: u32, offset_count: u32 }

pub const offset_bits = 26
const max_offset_count = (1 << offset_bits) - 5  // a prime

pub type Offset = u32 where it < 1 << offset_bits

// A hash, as its remainder and its quotient by the number of slices.
pub data Place { slice: u32 = 0, offset: Offset = 0 }

spec fn Hashing.modulus(self) -> Int { max(@slice_count * @offset_count, 1) }

// The place is the hash of totals that the factors take to this number.
spec fn Hashing.is_place_of_number(self, place: Place, number: Int) -> Bool {
  place.slice < @slice_count
    and place.offset < @offset_count
    and place.slice + @slice_count * place.offset == number.floor_mod(@modulus())
}

pub spec fn Hashing.is_place_of(self, place: Place, totals: Totals) -> Bool {
  @is_place_of_number(place, @factors.exactly(totals))
}

pub spec fn Hashing.is_blind_to(self, totals: Totals) -> Bool {
  @factors.exactly(totals).floor_mod(@modulus()) == 0
}

// Returns a hashing with about this many slices, that spreads the lines' subsets among them.
pub fn Hashing.new(lines: [Totals], slice_count: u32) -> Hashing {
  // The factors are arbitrary. An odd count is the likeliest to spread round amounts.
  var hashing = Hashing {
    factors: Factors { quantity: 0x9e_3779_b97f, value: 0xd6_e8fe_b867 },
    slice_count: slice_count | 1,
    offset_count: max_offset_count,
  }

  for _ in 0..8 {
    if hashing.spreads(lines) { break }
    hashing.slice_count += 2
  }

  hashing
}

// A hashing, and the positions of the lines that it takes to zero. Those can join a subset without
// changing its hash, so they needn't be in either half. Two of them halve the search.
pub data Blind { hashing: Hashing, unseen: List<Int> }

// Looks for a hashing that's blind to two of the earliest lines. It has about this many slices, and
// at least `min_places` places in all.
//
// The cross product with one line takes that line to zero, and another line's cross product is then
// the modulus. So they have to differ enough in price, and a count of slices has to divide that.
pub fn find_blind(lines: [Totals], slice_count: u32, min_places: Int) -> Blind? {
  claim if result is some(blind) {
    blind.unseen is [j, i]
      and 0 <= j < i < lines.size
      and blind.hashing.is_blind_to(lines[i])
      and blind.hashing.is_blind_to(lines[j])
  }

  for i, first in lines {
    divisor = first.quantity.units.gcd(first.value.units)
    if divisor == 0 { continue }

    factors = Factors {
      quantity: -first.value.units / divisor,
      value: first.quantity.units / divisor,
    }

    prove factors.exactly(first) == 0
    for j, second in lines[..i] {
      places = factors.times(second).abs()
      if places < max(min_places, 1) or places > Int(slice_count) * max_offset_count { continue }

      for count in slice_count..=slice_count + slice_count / 4 {
        if Int(places) % count != 0 { continue }
        hashing = Hashing { factors, slice_count: count, offset_count: u32(Int(places) / count) }
        if hashing.spreads(lines) { return Blind { hashing, unseen: [j, i] } }
      }
    }
  }

  none
}

// If nearly all the lines' slices had a factor in common with the count, a few slices would get
// most of the subsets. That would only be slower.
fn Hashing.spreads(self, lines: [Totals]) -> Bool {
  slices = lines.map(line => @place(line).slice)
  for factor in 2..=@slice_count {
    if @slice_count % factor != 0 { continue }
    if 4 * slices.count(slice => slice % factor != 0) < lines.size { return false }
  }

  true
}

pub fn Hashing.place(self, totals: Totals) -> Place {
  claim @is_place_of(result, totals)

  hash = Int(@factors.times(totals).floor_mod(Int(@slice_count) * @offset_count))
  Place { slice: u32(hash % @slice_count), offset: u32(hash / @slice_count) }
}

pub inline fn Hashing.add(self, a: Place, b: Place) -> Place {
  claim @is_sum_of_places(result, a, b)

  carry = u32(a.slice + b.slice >= @slice_count)
  Place {
    slice: reduced(a.slice + b.slice, @slice_count),
    offset: reduced(a.offset + b.offset + carry, @offset_count),
  }
}

// Places add up as two-digit numbers do, with a carry from the slice to the offset.
pub spec fn Hashing.is_sum_of_places(self, sum: Place, a: Place, b: Place) -> Bool {
  carry = if a.slice + b.slice >= @slice_count { 1 } else { 0 }
  offset = a.offset + b.offset + carry
  if max(a.slice, b.slice) < @slice_count and max(a.offset, b.offset) < @offset_count {
    sum.slice == a.slice + b.slice - carry * @slice_count
      and sum.offset == if offset < @offset_count { offset } else { offset - @offset_count }
  }
}

// The hash adds up, so a subset's place doesn't depend on the parts that it's built from.
pub proof fn places_add_up(
  hashing: Hashing,
  a: Place,
  b: Place,
  sum: Place,
  x: Totals,
  y: Totals,
  total: Totals,
) {
  require hashing.is_place_of(a, x), hashing.is_place_of(b, y)
  require hashing.is_sum_of_places(sum, a, b), total.is_sum_of(x, y)
  claim hashing.is_place_of(sum, total)

  remainders_add_up(hashing, x, y, total)
  prove sum.slice < hashing.slice_count and sum.offset < hashing.offset_count
  prove sum.slice + hashing.slice_count * sum.offset < hashing.modulus()
}

// Totals that are equal, or only differ by some that it's blind to, have the same place.
pub proof fn unseen_totals_keep_the_place(
  hashing: Hashing,
  before: Place,
  after: Place,
  x: Totals,
  unseen: Totals,
  total: Totals,
) {
  require hashing.is_blind_to(unseen), total.is_sum_of(x, unseen)
  require hashing.is_place_of(before, x), hashing.is_place_of(after, total)
  claim before == after

  remainders_add_up(hashing, x, unseen, total)
}

pub proof fn blindness_adds_up(hashing: Hashing, x: Totals, y: Totals, total: Totals) {
  require total.is_sum_of(x, y), hashing.is_blind_to(y)
  claim hashing.is_blind_to(total) == hashing.is_blind_to(x)

  remainders_add_up(hashing, x, y, total)
}

proof fn remainders_add_up(hashing: Hashing, x: Totals, y: Totals, total: Totals) {
  spec modulus = hashing.modulus()
  spec sum =
    hashing.factors.exactly(x).floor_mod(modulus) + hashing.factors.exactly(y).floor_mod(modulus)

  require total.is_sum_of(x, y)

  claim hashing.factors.exactly(total).floor_mod(modulus)
    == if sum < modulus { sum } else { sum - modulus }

  prove hashing.factors.exactly(total) == hashing.factors.exactly(x) + hashing.factors.exactly(y)
}

// Returns `sum % modulus` for a sum below twice the modulus. If it's below the modulus itself, the
// difference wraps to something larger.
pub inline fn reduced(sum: u32, modulus: u32) -> u32 { min(sum, sum -% modulus) }
