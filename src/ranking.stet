// Ranks modes by their modulus figures (R7).
import ./figures { Figure }

pub data Entry { k: Int, modulus: Figure }

spec fn outranks(a: Entry, b: Entry) -> Bool {
  if a.modulus.exponent != b.modulus.exponent { return a.modulus.exponent > b.modulus.exponent }
  if a.modulus.digits != b.modulus.digits { return a.modulus.digits > b.modulus.digits }
  a.k < b.k
}

pub fn top(count: Size, entries: [Entry]) -> List<Entry> {
  // P3.
  claim result.size == min(count, entries.size)
  claim every given in result { entries.has(given) }
  claim if entries.all_distinct(entry => entry.k) {
    result.all_distinct(entry => entry.k)
      and every i in 1..result.size { outranks(result[i - 1], result[i]) }
  }

  claim every entry in entries {
    result.has(entry) or every given in result { not outranks(entry, given) }
  }

  var ranked = copy entries
  ranked.sort_with((a, b) => a.modulus > b.modulus or (a.modulus == b.modulus and a.k < b.k))
  ranked.truncate(count)
  ranked
}

test "the largest figure comes first, and a tie goes to the smaller k" {
  entries = [
    Entry { k: 4, modulus: Figure(2.000_000_4) },
    Entry { k: 1, modulus: Figure(0.5) },
    Entry { k: 3, modulus: Figure(1e6) },
    Entry { k: 2, modulus: Figure(2.0) },
  ]
  expect top(3, entries).map(entry => entry.k) == [3, 2, 4]
  expect top(100, entries).map(entry => entry.k) == [3, 2, 4, 1]
  expect top(3, []).is_empty()
}
