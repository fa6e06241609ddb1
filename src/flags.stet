// What a supervisor should look at. A flag is up for as long as any way of settling the rivals
// would leave its problem on the sheet.
import json { Json }
import ./balance { Balance }

// `circular` is never stored, since keeping it up to date would make recording slow.
pub type Flag = missing_source | overdrawn | made_twice | rival_versions | unbalanced | circular
pub Flag is Json

pub type Subject = batch | entry

pub table Flag.subject(self) -> Subject {
  :missing_source or :overdrawn or :made_twice or :circular => :batch
  :rival_versions or :unbalanced                            => :entry
}

pub spec fn Flag.is_due(self, balance: Balance) -> Bool {
  match self {
    :missing_source => balance.taken.most > 0 and balance.made.least == 0
    :overdrawn => balance.left.least < 0 and balance.made.most > 0
    :made_twice => balance.makers > 1
    :rival_versions | :unbalanced | :circular => false
  }
}

pub fn batch_flags(balance: Balance) -> List<Flag> {
  claim every flag: Flag { result.has(flag) == flag.is_due(balance) }

  var flags = List<Flag>()
  if balance.taken.most > 0 and balance.made.least == 0 { flags.push(:missing_source) }

  // A batch that nothing makes has no weight to overdraw, so it's only flagged as missing.
  if balance.left.least < 0 and balance.made.most > 0 { flags.push(:overdrawn) }
  if balance.makers > 1 { flags.push(:made_twice) }
  flags
}

// `discrepancies` has one item for each standing version.
pub fn entry_flags(discrepancies: [Int]) -> List<Flag> {
  var flags = List<Flag>()
  if discrepancies.size > 1 { flags.push(:rival_versions) }
  if discrepancies.any(grams => grams != 0) { flags.push(:unbalanced) }
  flags
}
