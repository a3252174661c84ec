import ../../tests/plain

type Number = Int where 1 <= it <= 200_000
type Dense = Int where 100 <= it <= 70_000

// Divides by each number in turn, so that the first term is left with all of their primes.
fn check_table(numbers: [Int], dense: Int) {
  var wanted = OddSet.new(dense, max(dense, numbers.max() else 0))
  for number in numbers { wanted.add_divisors(number) }
  table = FactorTable.new(wanted)

  var counts = Tally.new(table)
  for number in numbers {
    counts.record([Factor { number: Number(number), power: -1 }], table)
  }

  found =
    first_term([counts], table).flat_map(power => List.filled(Int(power.exponent), power.prime))
  expect found == numbers.flat_map(plain.prime_factors).sorted()
}

test "a table factors the numbers that were chosen for it" (numbers: List<Number>, dense: Dense) {
  check_table(numbers.map(number => Int(number)), dense)
}

test "so it does at the ends of its words and chunks" {
  for end in [128, 256, chunk_size, 2 * chunk_size] {
    for largest in end - 2..=end + 2 {
      for dense in [100, largest - 1, largest] {
        check_table([largest - 2, largest - 1, largest], dense)
      }
    }
  }
}
