// A number of animals for each range of lengths. No animal is in two ranges that don't meet, so the
// numbers of such ranges add up, and this finds the ranges that add up to the most.
import ./fragment { Length, Lengths, longest, shortest }

const row_size = longest + 1

pub type RangeTable { counts: List<Int> }
  claim @counts.size == row_size * row_size

pub fn RangeTable.new() -> RangeTable { RangeTable { counts: List.filled(row_size * row_size, 0) } }

// The search spends much of its time in the four functions below, so they're inline.
inline fn position_of(low: Length, high: Length) -> Int { low * row_size + high }

pub inline fn RangeTable.within(self, low: Length, high: Length) -> Int {
  @counts[position_of(low, high)]
}

pub inline fn RangeTable.set(edit self, low: Length, high: Length, count: Int) {
  @counts[position_of(low, high)] = count
}

pub inline fn RangeTable.add(edit self, low: Length, high: Length, count: Int) {
  @counts[position_of(low, high)] += count
}

pub fn RangeTable.has_any_from(self, low: Length) -> Bool {
  @counts[position_of(low, low)..=position_of(low, longest)].any(count => count != 0)
}

// Each range gets the larger of its two numbers.
pub fn RangeTable.raised_to(take self, other: RangeTable) -> RangeTable {
  for low in shortest..=longest {
    for high in low..=longest {
      @set(low, high, max(@within(low, high), other.within(low, high)))
    }
  }

  self
}

// Up to `top`, the totals never fall, and across any range they rise by at least its number.
pub spec fn RangeTable.adds_up_to(self, totals: [Int], from: Length, top: Int) -> Bool {
  totals.size == longest + 1 and totals[from - 1] == 0 and every high in from..top + 1 {
    0 <= totals[high - 1] <= totals[high]
      and every low in from..high + 1 { totals[low - 1] + @within(low, high) <= totals[high] }
  }
}

// For each length, how many animals there must be of that length or less, but no less than `from`.
pub fn RangeTable.running_totals(self, from: Length = shortest) -> List<Int> {
  claim @adds_up_to(result, from, longest)

  var totals = List.filled(longest + 1, 0)
  for high in from..=longest {
    // So far, each total covers every range that ends there, on top of the total below that range.
    invariant @adds_up_to(totals, from, high - 1)

    var most = totals[high - 1]
    for low in from..=high {
      invariant every done in from..low { totals[done - 1] + @within(done, high) <= most }

      most = max(most, totals[low - 1] + @within(low, high))
    }

    totals[high] = most
  }

  totals
}

pub fn RangeTable.total(self) -> Int { @running_totals()[longest] }

// Walks back through the running totals, for separate ranges whose numbers come to the last of
// them. Those of the largest animals are first.
pub fn RangeTable.ranges_behind(self, totals: [Int]) -> List<Lengths> {
  proved require @adds_up_to(totals, shortest, longest)
  claim totals[longest] <= result.sum(range => @within(range.low, range.high))

  var ranges = List<Lengths>(), high = longest
  while totals[high] > 0 {
    invariant ranges.sum(range => @within(range.low, range.high)) + totals[high] >= totals[longest]

    spec top = high
    while totals[high - 1] == totals[high] {
      invariant 0 <= high <= longest and totals[high] == totals[top]

      high -= 1
    }

    // The widest range that will do keeps them few.
    var low = shortest
    while totals[low - 1] + @within(low, high) < totals[high] { low += 1 }
    ranges.push(Lengths { low, high })
    high = low - 1
  }

  ranges
}
