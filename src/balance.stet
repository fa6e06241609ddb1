// A batch's weight. While an entry has rival versions, nobody knows which weights are the true
// ones, so each figure is a range that covers every way of settling them.
import json { Json }
import ./work { BatchId, Work }

// How much of one batch a version makes and takes. It's 0 for a batch that isn't mentioned.
pub data Movement { made: Weight, taken: Weight }
type Weight = Int where 0 <= it <= 1_000_000_000

pub fn movement(work: Work, batch: BatchId) -> Movement {
  Movement { made: work.makes.get(batch) else 0, taken: work.takes.get(batch) else 0 }
}

pub data Range is Json { least: Int = 0, most: Int = 0 }

pub spec fn Range.covers(self, grams: Int) -> Bool { @least <= grams <= @most }

pub fn Range.of(values: [Int]) -> Range {
  least = values.min() else return Range {}
  most = values.max() else return Range {}
  Range { least, most }
}

pub fn Range.total(ranges: [Range]) -> Range {
  Range { least: ranges.sum(range => range.least), most: ranges.sum(range => range.most) }
}

// `left` isn't worked out from the other two, since one version may make a batch that its rival
// takes. `makers` counts the entries that have a standing version which makes the batch.
pub data Balance {
  made: Range = Range {},
  taken: Range = Range {},
  left: Range = Range {},
  makers: Int = 0,
}

// The claims name a balance's numbers in this way, so that they can speak of all seven at once.
pub type Column = least(Figure) | most(Figure) | makers
pub type Figure = made | taken | left

pub spec fn Balance.column(self, column: Column) -> Int {
  match column {
    :least(figure) => @range(figure).least
    :most(figure) => @range(figure).most
    :makers => @makers
  }
}

pub spec fn Balance.range(self, figure: Figure) -> Range {
  match figure {
    :made => @made
    :taken => @taken
    :left => @left
  }
}

// What a version that makes and takes these weights counts for in this column.
pub spec fn Column.amount(self, made: Int, taken: Int) -> Int {
  match self {
    :least(:made) | :most(:made) => made
    :least(:taken) | :most(:taken) => taken
    :least(:left) | :most(:left) => made - taken
    :makers => if made > 0 { 1 } else { 0 }
  }
}

pub spec fn Column.bounds(self, bound: Int, amount: Int) -> Bool {
  if self is :least(_) { bound <= amount } else { amount <= bound }
}

// The least of the amounts or the most, as this column calls for.
pub spec fn Column.extreme(self, amounts: [Int]) -> Int {
  claim every amount in amounts { @bounds(result, amount) }
  claim if amounts.is_empty() { result == 0 } else { amounts.has(result) }

  last = amounts.last() else return 0
  others = @extreme(amounts[..amounts.size - 1])
  if amounts.size > 1 and @bounds(others, last) { others } else { last }
}

// One entry's share of a batch's balance, given a movement for each of its standing versions.
// Entries are settled independently, so a batch's balance is the sum of their shares.
pub fn share(rivals: [Movement]) -> Balance {
  // Whichever rival wins, its weights are in the ranges.
  claim every rival in rivals {
    result.made.covers(rival.made)
      and result.taken.covers(rival.taken)
      and result.left.covers(rival.made - rival.taken)
  }

  // Each end of what's left is some rival's figure, so an entry with one version is exact.
  claim if not rivals.is_empty() {
    (any rival in rivals { result.left.least == rival.made - rival.taken })
      and (any rival in rivals { result.left.most == rival.made - rival.taken })
  }

  claim every column: Column {
    every rival in rivals {
      column.bounds(result.column(column), column.amount(rival.made, rival.taken))
    }
  }

  claim every column: Column {
    if rivals.is_empty() {
      result.column(column) == 0
    } else {
      any rival in rivals {
        result.column(column) == column.amount(rival.made, rival.taken)
      }
    }
  }

  Balance {
    made: Range.of(rivals.map(rival => Int(rival.made))),
    taken: Range.of(rivals.map(rival => Int(rival.taken))),
    left: Range.of(rivals.map(rival => Int(rival.made) - rival.taken)),
    makers: if rivals.any(rival => rival.made > 0) { 1 } else { 0 },
  }
}

// The balance after one entry's share has changed.
pub fn Balance.exchange(self, was: Balance, now: Balance) -> Balance {
  claim every column: Column {
    result.column(column) == @column(column) - was.column(column) + now.column(column)
  }

  Balance {
    made: @made.exchange(was.made, now.made),
    taken: @taken.exchange(was.taken, now.taken),
    left: @left.exchange(was.left, now.left),
    makers: @makers - was.makers + now.makers,
  }
}

fn Range.exchange(self, was: Range, now: Range) -> Range {
  Range { least: @least - was.least + now.least, most: @most - was.most + now.most }
}
