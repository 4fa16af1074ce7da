// Why counting up to 2^n tries every way to fill n labels.
import ../terms/judgment { Filling }

pub spec fn is_bit_set(number: Int, at: Int) -> Bool {
  if at <= 0 { number % 2 == 1 } else { is_bit_set(number / 2, at - 1) }
}

// Makes `labels[at]` yes if the number has bit `at`.
pub spec fn filling_of(labels: [Size], number: Int) -> Filling {
  opaque

  claim if labels.all_distinct(label => label) {
    every at, label in labels { result.yeses.has(label) == is_bit_set(number, at) }
  }

  Filling {
    yeses: range_list(0, labels.size)
      .filter(at => is_bit_set(number, at))
      .map(at => Int(labels[at])),
  }
}

pub spec fn number_of(labels: [Size], filling: Filling) -> Int {
  claim 0 <= result < 1 << labels.size
  claim every at, label in labels { is_bit_set(result, at) == filling.yeses.has(label) }

  first = labels.first() else return 0
  Int(filling.yeses.has(first)) + 2 * number_of(labels[1..], filling)
}

pub proof fn shifting_reads_a_bit(number: Int, at: Int) {
  require 0 <= number, 0 <= at < 62

  decreases at

  claim is_bit_set(number, at) == ((number >> at) % 2 == 1)

  if at > 0 { shifting_reads_a_bit(number / 2, at - 1) }
}

// The numbers in a run differ only in their lowest bits.
pub proof fn runs_share_high_bits(start: Int, low_bits: Int, number: Int, at: Int) {
  require 0 <= low_bits <= at, low_bits <= 12, start >= 0, start % (1 << low_bits) == 0
  require start <= number < start + (1 << low_bits)

  decreases low_bits

  claim is_bit_set(number, at) == is_bit_set(start, at)

  if low_bits > 0 {
    runs_share_high_bits(start / 2, low_bits - 1, number / 2, at - 1)
  }
}
