// The stored sheet, and the rules that every change to it follows.
//
// An entry is the set of its versions. A correction is a new version that names the one it
// replaces, and a version *stands* until another names it. That doesn't depend on which of them
// arrived first. If several versions of an entry stand, they're rivals. A version is *unsettled*
// while it stands or its entry has rivals, since it may yet turn out to be the true one.
import server/saved_state { Tx }
import server/store
import ./access { supervisor_role }
import ./balance { Balance }
import ./circles
import ./corrections
import ./flags { Flag }
import ./ledger
import ./shortlists { Shortlists }
import ./work { BatchId, EntryId, folded, Label, Lot, VersionId, Work }

// Recording a version takes work for each batch of each rival, so this bounds a change's size.
pub const max_rivals = 10

pub type VersionKey = (EntryId, VersionId)
pub type Replaced = Set<VersionId> where it.size <= max_rivals, "can name at most 10 versions"

// One account of an entry, as it was sent. What it replaces may not have arrived, if that's a
// single version or an earlier release recorded it.
pub data Version { replaces: Replaced, work: Work, author: Text, received: Moment }

pub data VersionIndexes {
  replaces: store.Index<VersionKey>,
  takes: store.Index<BatchId>,
  makes: store.Index<BatchId>,
  lots: store.Index<Lot>,         // by their `lot_key`
  unlabelled: store.Index<Text>,  // the folded ingredients that are added with no lot
}

// An index's key can't have more than 8,192 bytes, and NFKC can turn 200 characters into 6,600. No
// real lot is anywhere near so long, so those that are share one key.
const overlong = Lot { ingredient: "", code: "" }

fn lot_key(take lot: Lot) -> Lot {
  if lot.ingredient.size <= 2_000 and lot.code.size <= 2_000 { lot } else { overlong }
}

pub VersionIndexes is store.Indexes<VersionKey, Frozen<Version>> {
  fn add_keys(edit self, key: VersionKey, version: Frozen<Version>) {
    claim every batch: BatchId {
      @takes.has(batch) == ((old self).takes.has(batch) or version.work.takes.has(batch))
    }

    claim every batch: BatchId {
      @makes.has(batch) == ((old self).makes.has(batch) or version.work.makes.has(batch))
    }

    claim every other: VersionKey {
      @replaces.has(other)
        == ((old self).replaces.has(other) or (other.0 == key.0 and version.replaces.has(other.1)))
    }

    claim every lot: Lot {
      if any added in version.work.additions { added.is_of(lot) } { @lots.has(lot_key(lot)) }
    }

    claim every lot: Lot {
      if lot != overlong and @lots.has(lot) {
        (old self).lots.has(lot) or any added in version.work.additions { added.is_of(lot) }
      }
    }

    claim every ingredient: Text {
      @unlabelled.has(ingredient)
        == ((old self).unlabelled.has(ingredient)
          or any added in version.work.additions { added.is_unlabelled(ingredient) })
    }

    for replaced in version.replaces { @replaces.add((key.0, replaced)) }
    for batch, _ in version.work.takes { @takes.add(batch) }
    for batch, _ in version.work.makes { @makes.add(batch) }
    for added in version.work.additions {
      match added.lot {
        some(code) => @lots.add(lot_key(Lot.of(added.ingredient, code)))
        none => @unlabelled.add(folded(added.ingredient))
      }
    }
  }
}

pub type Versions = store.Table<VersionKey, Frozen<Version>, store.InMemory, VersionIndexes>

// A flag's name, and the batch or the entry that it's about.
pub type FlagKey = (Text, Label)

pub type State {
  pub versions: Versions = store.Table(),

  // A running total for each batch that a standing version mentions. It could be worked out from
  // the versions, but then every use of a long-lived batch of salt would read all the earlier ones.
  pub balances: store.Table<BatchId, Balance> = store.Table(),

  // The flags that would be up with no tolerance, and when each was raised.
  pub flags: store.Table<FlagKey, Moment> = store.Table(),

  // The versions that may have closed a circle of batches when they arrived (see circles.stet).
  pub suspects: store.Table<VersionKey, ()> = store.Table(),

  // False for a sheet that was saved before there were suspects, until `main` has searched it.
  // Without them, each forward trace would have to.
  pub has_all_suspects: Bool = false,

  // These aren't saved, and only make reads quick.
  pub shortlists: Shortlists = Shortlists(),
}

// Saved sheets know `shortlists` by its first name.
pub State is store.Tables { shortlists as "omissions" }

pub const database = saved_state.Database<State>.new()

pub fn State.version(self, key: VersionKey) -> Frozen<Version> {
  @versions.get(key) else panic("a key that was found in the table has no row")
}

// Every figure is 0 for a batch that no standing version mentions.
pub fn State.balance(self, batch: BatchId) -> Balance { @balances.get(batch) else Balance {} }

// The terms in which the claims describe the sheet. They read the versions, and no index.
pub spec fn replaces(versions: Versions, later: VersionKey, earlier: VersionKey) -> Bool {
  later.0 == earlier.0 and versions.row(later) is some(version) and version.replaces.has(earlier.1)
}

pub spec fn stands(versions: Versions, key: VersionKey) -> Bool {
  versions.row(key) is not none and not any other: VersionKey { replaces(versions, other, key) }
}

// Whether the only difference is a new version under this key.
pub spec fn only_adds_version(before: Versions, after: Versions, key: VersionKey) -> Bool {
  before.row(key) is none and after.row(key) is not none and every other: VersionKey {
    other == key or identical(after.row(other), before.row(other))
  }
}

pub spec fn State.has_replacement(self, key: VersionKey) -> Bool {
  any other: VersionKey { replaces(@versions, other, key) }
}

pub spec fn State.takes(self, key: VersionKey, batch: BatchId) -> Bool {
  @versions.row(key) is some(version) and version.work.takes.has(batch)
}

pub spec fn State.makes(self, key: VersionKey, batch: BatchId) -> Bool {
  @versions.row(key) is some(version) and version.work.makes.has(batch)
}

pub spec fn State.adds(self, key: VersionKey, lot: Lot) -> Bool {
  @versions.row(key) is some(version) and any added in version.work.additions { added.is_of(lot) }
}

pub spec fn State.adds_unlabelled(self, key: VersionKey, ingredient: Text) -> Bool {
  @versions.row(key) is some(version)
    and any added in version.work.additions { added.is_unlabelled(ingredient) }
}

pub spec fn State.has_flag(self, flag: Flag, subject: Label) -> Bool {
  @flags.row((flag.name, subject)) is not none
}

pub spec fn State.may_be_true(self, key: VersionKey) -> Bool {
  not @has_replacement(key) or @has_flag(:rival_versions, key.0)
}

pub fn State.is_replaced(self, key: VersionKey) -> Bool {
  claim result == @has_replacement(key)

  @versions.count_by(it => it.replaces, key) > 0
}

pub fn State.is_unsettled(self, key: VersionKey) -> Bool {
  claim result == @may_be_true(key)

  not @is_replaced(key) or @is_flagged(:rival_versions, key.0)
}

// The versions of this entry that stand, in the order of their names.
pub fn State.standing(self, entry: EntryId) -> List<VersionKey> {
  claim every key: VersionKey {
    result.has(key)
      == (key.0 == entry and @versions.row(key) is not none and not @has_replacement(key))
  }

  claim ledger.is_distinct(result)

  @versions.all().under(entry).keys().filter(key => not @is_replaced(key))
}

// The standing versions that take from this batch.
pub fn State.takers(self, batch: BatchId) -> List<VersionKey> {
  claim every key: VersionKey {
    result.has(key) == (@takes(key, batch) and not @has_replacement(key))
  }

  @versions.all_with_key(it => it.takes, batch).keys().filter(key => not @is_replaced(key))
}

// The standing versions that make this batch.
pub fn State.makers(self, batch: BatchId) -> List<VersionKey> {
  claim every key: VersionKey {
    result.has(key) == (@makes(key, batch) and not @has_replacement(key))
  }

  @versions.all_with_key(it => it.makes, batch).keys().filter(key => not @is_replaced(key))
}

pub fn State.unsettled(self, entry: EntryId) -> List<VersionKey> {
  claim every key: VersionKey {
    result.has(key) == (key.0 == entry and @versions.row(key) is not none and @may_be_true(key))
  }

  @versions.all().under(entry).keys().filter(key => @is_unsettled(key))
}

pub fn State.unsettled_takers(self, batch: BatchId) -> List<VersionKey> {
  claim every key: VersionKey {
    result.has(key) == (@takes(key, batch) and @may_be_true(key))
  }

  @versions.all_with_key(it => it.takes, batch).keys().filter(key => @is_unsettled(key))
}

pub fn State.unsettled_makers(self, batch: BatchId) -> List<VersionKey> {
  claim every key: VersionKey {
    result.has(key) == (@makes(key, batch) and @may_be_true(key))
  }

  @versions.all_with_key(it => it.makes, batch).keys().filter(key => @is_unsettled(key))
}

pub fn State.unsettled_adders(self, lot: Lot) -> List<VersionKey> {
  claim every key: VersionKey { result.has(key) == (@adds(key, lot) and @may_be_true(key)) }

  keys = @versions.all_with_key(it => it.lots, lot_key(lot)).keys()
  prove every key: VersionKey {
    if @adds(key, lot) { keys.has(key) }
  }

  is_shared = lot_key(lot) == overlong
  keys.filter(key => @is_unsettled(key) and (not is_shared or @has_lot(key, lot)))
}

fn State.has_lot(self, key: VersionKey, lot: Lot) -> Bool {
  claim result == @adds(key, lot)

  @version(key).work.additions.any(added => added.has_lot(lot))
}

pub fn State.is_flagged(self, flag: Flag, subject: Label) -> Bool {
  claim result == @has_flag(flag, subject)

  @flags.has((flag.name, subject))
}

// The batches or the entries that have this flag, in the order of their names.
pub fn State.flagged(self, flag: Flag) -> List<Label> {
  claim every subject: Label { result.has(subject) == @has_flag(flag, subject) }

  @flags.all().under(flag.name).keys().map(key => copy key.1)
}

// What the derived tables have to say about the versions. `rules` has every change prove it.
pub spec fn State.is_valid(self) -> Bool {
  @saved_tables_agree() and (@shortlists.filled_for() is none or shortlists.are_all_noted(self))
}

pub spec fn State.saved_tables_agree(self) -> Bool {
  corrections.are_in_order(@versions)
    and ledger.adds_up(self)
    and ledger.batch_flags_match(self)
    and ledger.entry_flags_match(self)
    and (not @has_all_suspects or circles.are_all_suspected(self))
}

pub proof fn new_sheet_is_valid() { claim State {}.is_valid() }

pub State is saved_state.Stored {
  fn rules(before: State, after: State, edit tx: Tx) {
    // A new table won't compile until it's listed here.
    State { versions, balances: _, flags: _, suspects: _, has_all_suspects: _, shortlists: _ } =
      after

    history_is_fixed = versions.all_old_rows(before.versions, _ => false)
    kept_history = tx.keeps_rule("a version is never changed or removed", history_is_fixed)
    proved require kept_history

    // Replacing a single rival leaves its replacement as a rival, so this is how rivals are
    // settled.
    may_settle = versions.all_new_values(
      before.versions,
      version => version.replaces.size,
      count => count <= 1 or tx.role >= supervisor_role,
    )

    kept_settling = tx.keeps_rule("only a supervisor replaces several versions at once", may_settle)
    proved require kept_settling

    // Otherwise a name could later be given to a version that the supervisor never saw.
    names_arrived = versions.all_changes(before.versions, (key, _, new) => {
      version = new else return true
      version.replaces.size <= 1 or version.replaces.all(name => before.versions.has((key.0, name)))
    })

    kept_names = tx.keeps_rule("a settlement only names versions that have arrived", names_arrived)
    proved require kept_names

    if not tx.skips_proof {
      proved require if before.is_valid() { after.is_valid() }
    }
  }
}
