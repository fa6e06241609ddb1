// The one way that the sheet changes, which is by adding a version of an entry.
import error
import ./access { supervisor_role }
import ./balance { Balance, Column, movement, share }
import ./circles
import ./corrections { would_replace_itself }
import ./flags { batch_flags, entry_flags, Flag }
import ./ledger { amount, batch_flags_match, has_no_empty_row, stored }
import ./shortlists
import ./state {
  only_adds_version, max_rivals, Replaced, replaces, stands, State, Version, VersionKey, Versions,
}
import ./work { BatchId, EntryId, Flaw, Label, VersionId }

part proofs/recording

pub type Outcome = recorded | already_recorded

// It makes sense in itself, and someone in this role may send it.
spec fn is_sound(version: Version, role: Int) -> Bool {
  version.work.makes_sense() and (version.replaces.size <= 1 or role >= supervisor_role)
}

// Whether the entry has room for a new version. It's only about that entry's own history.
spec fn fits(versions: Versions, key: VersionKey, replaced: Replaced) -> Bool {
  versions.row(key) is none
    and settles_only_arrived(versions, key.0, replaced)
    and corrections.keeps_order(versions, key, replaced)
    and rivals_left(versions, key.0, replaced).size < max_rivals
}

spec fn settles_only_arrived(versions: Versions, entry: EntryId, replaced: Replaced) -> Bool {
  replaced.size <= 1 or every name in replaced { versions.row((entry, name)) is not none }
}

spec fn rivals_left(versions: Versions, entry: EntryId, replaced: Replaced) -> [VersionKey] {
  versions.contents()
    .keys()
    .filter(key => key.0 == entry and stands(versions, key) and not replaced.has(key.1))
}

spec fn is_repeat(versions: Versions, key: VersionKey, version: Version) -> Bool {
  versions.row(key) is some(saved)
    and saved.work == version.work
    and saved.replaces == version.replaces
}

// This may fail after it has edited the state, so call it in a change, which then saves nothing.
pub fn record(edit state: State, role: Int, key: VersionKey, take version: Version) -> Outcome {
  // What's acknowledged is on the sheet, as it was sent.
  claim if succeeds {
    state.versions.row(key) is some(saved)
      and saved.work == (old version).work
      and saved.replaces == (old version).replaces
  }

  // A sound version is accepted, even if it's unbalanced, or its sources are missing or overdrawn.
  claim if is_sound(old version, role) and fits((old state).versions, key, (old version).replaces) {
    succeeds and result is :recorded
  }

  // So is a repeat, and it changes nothing.
  claim if is_sound(old version, role) and is_repeat((old state).versions, key, old version) {
    succeeds and result is :already_recorded and identical(state, old state)
  }

  claim if succeeds { is_sound(old version, role) }
  claim if succeeds and (old state).is_valid() { state.is_valid() }

  if version.replaces.size > 1 and role < supervisor_role {
    fail error.new(403, "Only a supervisor can settle rival versions.", code: "supervisor_only")
  }

  if version.work.flaw() is some(flaw) { fail refusal(flaw) }
  if state.versions.get(key) is some(saved) {
    if saved.work == version.work and saved.replaces == version.replaces {
      return :already_recorded
    }

    fail error.conflict("That version already says something else.", code: "version_taken")
  }

  if version.replaces.size > 1
      and not version.replaces.all(name => state.versions.has((key.0, name))) {
    fail error.conflict("A version that it replaces hasn't arrived.", code: "unknown_version")
  }

  if would_replace_itself(state, key, version.replaces) {
    fail error.conflict("That version would replace itself.", code: "circular_correction")
  }

  now = version.received
  before = standing_versions(state, key.0)
  state.versions.insert(key, Frozen.of(version))
  after = standing_versions(state, key.0)
  proof one_more_rival((old state).versions, state.versions, key, (old version).replaces)
  if after.size > max_rivals {
    fail error.conflict("A supervisor has to settle this entry first.", code: "too_many_rivals")
  }

  remade = exchange_shares(edit state, before, after, now)
  reflag(edit state, key.0, flags_of(before), flags_of(after), now)
  proof if (old state).is_valid() {
    ledger.only_its_entry_changes((old state).versions, state.versions, key)
    corrections.order_is_kept((old state).versions, state.versions, key, (old version).replaces)
    if state.has_all_suspects { circles.others_stay_suspected(old state, state, key) }
  }

  circles.note_arrival(edit state, key)
  prove if (old state).is_valid() { state.saved_tables_agree() }
  proof shortlists.others_stay_noted(old state, state, key, remade)
  shortlists.note_arrival(edit state, key, remade)

  :recorded
}

fn standing_versions(state: State, entry: EntryId) -> List<Frozen<Version>> {
  claim every batch: BatchId, column: Column {
    share_among(result, batch, column) == ledger.share(state.versions, entry, batch, column)
  }

  claim result.size <= rivals_left(state.versions, entry, Set()).size
  claim (result.size > 1) == ledger.has_rivals(state.versions, entry)
  claim (any rival in result { not rival.work.is_balanced() })
    == ledger.has_discrepancy(state.versions, entry)

  keys = state.standing(entry)
  rivals = keys.map(key => state.version(key))
  proof fewer_keys(keys, rivals_left(state.versions, entry, Set()))
  proof shares_are_of_standing(state.versions, entry, keys, rivals)
  rivals
}

// Brings the balances up to date, after an entry's standing versions have changed. It returns the
// batches whose least made weight is now different.
fn exchange_shares(
  edit state: State,
  before: [Frozen<Version>],
  after: [Frozen<Version>],
  now: Moment,
) -> List<BatchId> {
  claim only_rebalances(old state, state)
  claim every batch: BatchId {
    result.has(batch) or stored(state, batch).made.least == stored(old state, batch).made.least
  }

  claim every batch: BatchId, column: Column {
    stored(state, batch).column(column) - stored(old state, batch).column(column)
      == share_among(after, batch, column) - share_among(before, batch, column)
  }

  batches = batches_in(before + after)
  var remade = List<BatchId>()
  for touched in batches {
    // Each batch that's done has moved by the change in its share, and the rest haven't moved.
    invariant every batch: BatchId, column: Column {
      stored(state, batch).column(column) - stored(old state, batch).column(column)
        == if _rest.has(batch) {
          0
        } else {
          share_among(after, batch, column) - share_among(before, batch, column)
        }
    }

    invariant every batch: BatchId {
      remade.has(batch)
        or stored(state, batch).column(:least(:made))
          == stored(old state, batch).column(:least(:made))
    }

    (old_share, new_share) = (share_of(before, touched), share_of(after, touched))
    rebalance(edit state, touched, old_share, new_share, now)
    if old_share.made.least != new_share.made.least { remade.push(touched) }
  }

  remade
}

fn batches_in(versions: [Frozen<Version>]) -> Set<BatchId> {
  claim every batch: BatchId {
    result.has(batch) or every version in versions {
      not version.work.takes.has(batch) and not version.work.makes.has(batch)
    }
  }

  var batches = Set<BatchId>()
  for version in versions {
    batches.extend(version.work.takes.keys())
    batches.extend(version.work.makes.keys())
  }

  batches
}

fn share_of(rivals: [Frozen<Version>], batch: BatchId) -> Balance {
  claim every column: Column { result.column(column) == share_among(rivals, batch, column) }

  share(rivals.map(rival => movement(rival.work, batch)))
}

fn flags_of(rivals: [Frozen<Version>]) -> List<Flag> {
  claim every flag in result { flag.subject() is :entry }
  claim result.has(:rival_versions) == (rivals.size > 1)
  claim result.has(:unbalanced) == any rival in rivals { not rival.work.is_balanced() }

  entry_flags(rivals.map(rival => rival.work.totals().discrepancy))
}

// Exchanges one entry's share of this batch.
fn rebalance(
  edit state: State,
  batch: BatchId,
  old_share: Balance,
  new_share: Balance,
  now: Moment,
) {
  claim only_rebalances(old state, state)
  claim every other: BatchId {
    other == batch or stored(state, other) == stored(old state, other)
  }

  claim every column: Column {
    stored(state, batch).column(column) - stored(old state, batch).column(column)
      == new_share.column(column) - old_share.column(column)
  }

  if old_share == new_share { return }
  before = state.balance(batch)
  after = before.exchange(old_share, new_share)
  if after == (Balance {}) {
    state.balances.remove(batch)
  } else {
    state.balances.put(batch, after)
  }

  reflag(edit state, batch, batch_flags(before), batch_flags(after), now)
}

// A flag that stays up keeps the time when it was raised.
fn reflag(edit state: State, subject: Label, before: [Flag], after: [Flag], now: Moment) {
  claim identical(state, State { ..old state, flags: state.flags })
  claim every flag: Flag, other: Label {
    state.has_flag(flag, other)
      == if other == subject and before.has(flag) != after.has(flag) {
        after.has(flag)
      } else {
        (old state).has_flag(flag, other)
      }
  }

  for at, flag in before {
    invariant every each_flag: Flag, other: Label {
      is_lowered = other == subject and before[..at].has(each_flag) and not after.has(each_flag)
      state.has_flag(each_flag, other)
        == ((old state).has_flag(each_flag, other) and not is_lowered)
    }

    if not after.has(flag) { state.flags.remove((flag.name, subject)) }
  }

  spec lowered = state
  for at, flag in after {
    invariant every each_flag: Flag, other: Label {
      is_raised = other == subject and after[..at].has(each_flag) and not before.has(each_flag)
      state.has_flag(each_flag, other) == (lowered.has_flag(each_flag, other) or is_raised)
    }

    if not before.has(flag) { state.flags.put((flag.name, subject), now) }
  }
}

fn refusal(flaw: Flaw) -> error.Error {
  match flaw {
    :delivery_takes_batches => error.bad_request("A delivery takes no batches.", code: "{flaw}")
    :delivery_of_nothing => error.bad_request("List what came under additions.", code: "{flaw}")
    :no_source => error.bad_request("Name a batch to take, even one not yet made.", code: "{flaw}")
    :takes_own_batch => error.bad_request("A batch that's made needs a new name.", code: "{flaw}")
    :withdrawal_has_weights => error.bad_request("A withdrawal has no weights.", code: "{flaw}")
    :no_customer => error.bad_request("Name the customer.", code: "{flaw}")
    :customer_without_shipping =>
      error.bad_request("Only a shipping has a customer.", code: "{flaw}")
    :shipping_only_takes =>
      error.bad_request("A shipping makes, adds and loses nothing.", code: "{flaw}")
  }
}
