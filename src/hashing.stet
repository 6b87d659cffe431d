// A hash that adds up: the place of two subsets together follows from the place of each. So all the
// subsets that fall in one slice of the hashes can be listed without looking at the others.
part proofs/places

import ./amounts { Factors, Totals }
import ./proofs/sums { Sum, sum_of }

// Totals are hashed to a multiple of the quantity plus a multiple of the value, modulo
// `slice_count * offset_count`.
pub data Hashing { factors: Factors, slice_count: u32, offset_count: u32 }

pub const offset_bits = 26
const max_offset_count = (1 << offset_bits) - 5  // a prime

pub type Offset = u32 where it < 1 << offset_bits

// A hash, as its remainder and its quotient by the number of slices.
pub data Place { slice: u32 = 0, offset: Offset = 0 }

spec fn Hashing.hash(self, sum: Sum) -> Int {
  opaque

  @factors.combine(sum.quantity, sum.value).floor_mod(max(@slice_count * @offset_count, 1))
}

pub spec fn Hashing.slice_of(self, sum: Sum) -> Int {
  opaque

  @hash(sum) % max(@slice_count, 1)
}

pub spec fn Hashing.offset_of(self, sum: Sum) -> Int {
  opaque

  @hash(sum) / max(@slice_count, 1)
}

pub spec fn Hashing.is_place_of(self, place: Place, sum: Sum) -> Bool {
  place.slice == @slice_of(sum)
    and place.slice < @slice_count
    and place.offset == @offset_of(sum)
    and place.offset < @offset_count
}

// Adding this to any totals leaves their place as it was.
pub spec fn Hashing.is_blind_to(self, unseen: Sum) -> Bool {
  every sum: Sum {
    @slice_of(sum.plus(unseen)) == @slice_of(sum)
      and @offset_of(sum.plus(unseen)) == @offset_of(sum)
  }
}

// Returns a hashing with about this many slices, that spreads the lines' subsets among them.
pub fn Hashing.new(lines: [Totals], slice_count: u32) -> Hashing {
  // The factors are arbitrary. An odd count is the likeliest to spread round amounts.
  var hashing = Hashing {
    factors: Factors { quantity: 0x9e_3779_b97f, value: 0xd6_e8fe_b867 },
    slice_count: slice_count | 1,
    offset_count: max_offset_count,
  }

  for _ in 0..8 {
    if hashing.spreads(lines) { break }
    hashing.slice_count += 2
  }

  hashing
}

// A hashing, and the positions of the lines that it takes to zero. Those can join a subset without
// changing its hash, so they needn't be in either half. Two of them halve the search.
pub data Blind { hashing: Hashing, unseen: List<Int> }

// Looks for a hashing that's blind to two of the earliest lines. It has about this many slices, and
// at least `min_places` places in all.
//
// The cross product with one line takes that line to zero, and another line's cross product is then
// the modulus. So they have to differ enough in price, and a count of slices has to divide that.
pub fn find_blind(lines: [Totals], slice_count: u32, min_places: Int) -> Blind? {
  claim if result is some(blind) {
    blind.unseen is [j, i] and 0 <= j < i < lines.size and every sum: Sum {
      if sum.has_totals(lines[i]) or sum.has_totals(lines[j]) {
        blind.hashing.is_blind_to(sum.negated())
      }
    }
  }

  for i, first in lines {
    divisor = first.quantity.units.gcd(first.value.units)
    if divisor == 0 { continue }

    factors = Factors {
      quantity: -first.value.units / divisor,
      value: first.quantity.units / divisor,
    }

    prove factors.exactly(first) == 0
    for j, second in lines[..i] {
      places = factors.times(second).abs()
      if places < max(min_places, 1) or places > Int(slice_count) * max_offset_count { continue }

      for count in slice_count..=slice_count + slice_count / 4 {
        if Int(places) % count != 0 { continue }
        hashing = Hashing { factors, slice_count: count, offset_count: u32(Int(places) / count) }
        prove every sum: Sum {
          if sum.has_totals(first) or sum.has_totals(second) { hashing.is_blind_to(sum.negated()) }
        } by {
          multiples_are_unseen(hashing, sum)
        }

        if hashing.spreads(lines) { return Blind { hashing, unseen: [j, i] } }
      }
    }
  }

  none
}

// If nearly all the lines' slices had a factor in common with the count, a few slices would get
// most of the subsets. That would only be slower.
fn Hashing.spreads(self, lines: [Totals]) -> Bool {
  slices = lines.map(line => @place(line).slice)
  for factor in 2..=@slice_count {
    if @slice_count % factor != 0 { continue }
    if 4 * slices.count(slice => slice % factor != 0) < lines.size { return false }
  }

  true
}

pub fn Hashing.place(self, totals: Totals) -> Place {
  claim every sum: Sum {
    if sum.has_totals(totals) { @is_place_of(result, sum) }
  }

  hash = Int(@factors.times(totals).floor_mod(Int(@slice_count) * @offset_count))
  Place { slice: u32(hash % @slice_count), offset: u32(hash / @slice_count) }
}

pub inline fn Hashing.add(self, a: Place, b: Place) -> Place {
  // The hash adds up, so a subset's place doesn't depend on the parts that it's built from.
  claim every x: Sum {
    every y: Sum {
      if @is_place_of(a, x) and @is_place_of(b, y) { @is_place_of(result, x.plus(y)) }
    }
  } by {
    places_add_up(self, x, y)
  }

  carry = u32(a.slice + b.slice >= @slice_count)
  Place {
    slice: reduced(a.slice + b.slice, @slice_count),
    offset: reduced(a.offset + b.offset + carry, @offset_count),
  }
}

// Returns `sum % modulus` for a sum below twice the modulus. If it's below the modulus itself, the
// difference wraps to something larger.
pub inline fn reduced(sum: u32, modulus: u32) -> u32 { min(sum, sum -% modulus) }
