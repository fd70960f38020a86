// Counts how the slow scripts' drawn fits end.

import ../tests/ends { End }
import ../tests/regression { Model, Regression, draw }

const fits = 1000

pub fn print_heading() {
  Console.print("Of {fits} fits: stopped as if at the minimum but weren't / gave another reason")
}

// Prints how the fits ended, with the first seeds that went wrong, and returns whether none did. A
// fit has an end for each of its stages.
pub fn tally<E>(title: Str, ends_for: fn(Int) -> List<End> fails E) -> Bool fails E {
  var short = List<Int>(), unfinished = List<Int>()
  for seed in 0..fits {
    for end in ends_for(seed) {
      match end {
        :at_minimum => {}
        :short => short.push(seed)
        :unfinished => unfinished.push(seed)
      }
    }
  }

  seeds = short + unfinished
  Console.print("{title}: {short.size} / {unfinished.size} {seeds.first_items(20)}")
  seeds.is_empty()
}

// Tallies regressions of each size, whose scales are each number of digits apart. Returns a
// script's exit code, which is 1 if a fit within README.md's limit went wrong.
pub fn tally_scales<E>(
  column_counts: [Int],
  digit_counts: [Int],
  ends_for: fn(Int, Regression) -> List<End> fails E,
) -> u8 fails E {
  print_heading()
  var code: u8 = 0
  for column_count in column_counts {
    for digits in digit_counts {
      is_right = tally("{column_count} columns, 1e{digits} apart", seed => {
        ends_for(seed, draw(seed, Model.all[seed % 3], column_count, 10.0.powi(digits)))
      })

      if not is_right and column_count <= 15 and digits <= 10 { code = 1 }
    }
  }

  code
}
