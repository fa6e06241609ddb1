// A batch's weight. While an entry has rival versions, nobody knows which weights are the true
// ones, so each figure is a range that covers every way of settling them.
import json { Json }
import ./work { BatchId, Work }

// How much of one batch a version makes and takes. It's 0 for a batch that isn't mentioned.
pub data Movement { made: Weight, taken: Weight }
type Weight = Int where 0 <= it <= 1_000_000_000

pub fn movement(work: Work, batch: BatchId) -> Movement {
  Movement { made: work.makes.get(batch) else 0, taken: work.takes.get(batch) else 0 }
}

pub data Range is Json { least: Int = 0, most: Int = 0 }

spec fn Range.covers(self, grams: Int) -> Bool { @least <= grams <= @most }

fn Range.of(values: [Int]) -> Range {
  least = values.min() else return Range {}
  most = values.max() else return Range {}
  Range { least, most }
}

// `left` isn't worked out from the other two, since one version may make a batch that its rival
// takes. `makers` counts the entries that have a standing version which makes the batch.
pub data Balance {
  made: Range = Range {},
  taken: Range = Range {},
  left: Range = Range {},
  makers: Int = 0,
}

// One entry's share of a batch's balance, given a movement for each of its standing versions.
// Entries are settled independently, so a batch's balance is the sum of their shares.
pub fn share(rivals: [Movement]) -> Balance {
  // Whichever rival wins, its weights are in the ranges.
  claim every rival in rivals {
    result.made.covers(rival.made)
      and result.taken.covers(rival.taken)
      and result.left.covers(rival.made - rival.taken)
  }

  // Each end of what's left is some rival's figure, so an entry with one version is exact.
  claim if not rivals.is_empty() {
    (any rival in rivals { result.left.least == rival.made - rival.taken })
      and (any rival in rivals { result.left.most == rival.made - rival.taken })
  }

  Balance {
    made: Range.of(rivals.map(rival => Int(rival.made))),
    taken: Range.of(rivals.map(rival => Int(rival.taken))),
    left: Range.of(rivals.map(rival => Int(rival.made) - rival.taken)),
    makers: if rivals.any(rival => rival.made > 0) { 1 } else { 0 },
  }
}

// The balance after one entry's share has changed.
pub fn Balance.exchange(self, was: Balance, now: Balance) -> Balance {
  Balance {
    made: @made.exchange(was.made, now.made),
    taken: @taken.exchange(was.taken, now.taken),
    left: @left.exchange(was.left, now.left),
    makers: @makers - was.makers + now.makers,
  }
}

fn Range.exchange(self, was: Range, now: Range) -> Range {
  Range { least: @least - was.least + now.least, most: @most - was.most + now.most }
}
