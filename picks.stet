// Picks the values that each of a method's tables is built from.
import ./pattern { Pattern }

// The positions of the samples that one table uses, latest first.
pub type Picks = List<Int>

pub fn picks_for(pattern: Pattern, count: Int, table_size: Size) -> List<Picks> {
  match pattern.convergence {
    :slower => spreads(count, table_size)
    else => strides(count, table_size)
  }
}

// Every value, every third, every ninth and so on. A ratio near 1 magnifies noise less when it's
// raised to a power, and an odd stride keeps alternating signs alternating.
fn strides(count: Int, table_size: Size) -> List<Picks> {
  var choices = List<Picks>(), stride = 1
  while 2 * stride < count {
    choices.push(
      List.filled_by(min(count.ceil_div(stride), table_size), at => count - 1 - at * stride)
    )
    stride *= 3
  }

  choices
}

// Every value, and then positions that fall by a larger and larger factor. Slow sequences have
// nearly equal neighbors, which magnify noise far more than values that are spread out.
fn spreads(count: Int, table_size: Size) -> List<Picks> {
  var choices = List<Picks>()
  for tenths in [10, 12, 15, 20] {
    var picks = Picks(), position = count
    while position >= 1 and picks.size < table_size {
      picks.push(position - 1)
      position = min(position - 1, (position * 10 + tenths / 2) / tenths)
    }

    choices.push_unique(picks)
  }

  choices
}

// Positions that halve exactly, from the latest that's a power of two or three times one.
pub fn doublings(count: Int, table_size: Size) -> Picks {
  var position = 1
  while 2 * position <= count { position *= 2 }
  if position + position / 2 <= count { position += position / 2 }

  var picks: Picks = [position - 1]
  while position % 2 == 0 and picks.size < table_size {
    position /= 2
    picks.push(position - 1)
  }

  picks
}

// Checking every value of a long run could take longer than the rest of the call.
const most_checked = 20

// The positions that three picks pass over, or an even spread of them if there are too many.
pub fn skipped_by(picks: [Int]) -> Picks {
  between = picks[0] - picks[picks.size - 1] - 1
  stride = between.ceil_div(most_checked)
  spread = List.filled_by(between.ceil_div(stride), at => picks[0] - 1 - at * stride)
  spread.filter(at => not picks.has(at))
}
