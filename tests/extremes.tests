// Makes and checks residues that are as far from 0 as a pass of a transform may be given. Real
// numbers all but never get there, so a bound that was wrong would seldom show in a product.

import random
import ../src/multiplying/prime_fields { Field, Row }

// Every value is close to `limit` times the prime, with either sign.
pub fn rows(edit rng: random.Rng, count: Int, field: Field, limit: F64) -> List<Row> {
  List.filled_by(count, _ => {
    var row = [0.0; 8]
    for edit value in row {
      value = (limit * field.prime).floor() - F64(rng.below(1 << 40))
      if rng.below(2) == 0 { value = -value }
    }

    row
  })
}

pub fn are_within(all: [Row], field: Field, limit: F64) -> Bool {
  all.all(row => row.all(value => value == value.floor() and value.abs() <= limit * field.prime))
}

// Returns the same residues from 0 up to the prime, worked out in whole numbers.
pub fn least(all: [Row], field: Field) -> List<Row> {
  all.map(row => {
    var found = row
    for edit value in found { value = F64(whole(value).floor_mod(whole(field.prime))) }
    found
  })
}

fn whole(x: F64) -> Int { x.to_int() else panic("it's in range") }
