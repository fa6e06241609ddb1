part of corrections

spec fn latest_of(versions: Versions, keys: [VersionKey]) -> VersionKey {
  require are_in_order(versions), not keys.is_empty()
  claim keys.has(result) and is_latest(versions, keys, result)

  prove any key in keys { is_latest(versions, keys, key) } by { has_latest(versions, keys) }

  keys.first_where(key => is_latest(versions, keys, key)) else keys[0]
}

proof fn has_latest(versions: Versions, keys: [VersionKey]) {
  require are_in_order(versions), not keys.is_empty()
  claim any key in keys { is_latest(versions, keys, key) }
}

spec fn history_of(versions: Versions, entry: EntryId) -> [VersionKey] {
  claim every key: VersionKey {
    result.has(key) == (key.0 == entry and versions.row(key) is not none)
  }

  versions.contents().keys().filter(key => key.0 == entry)
}

pub proof fn order_is_kept(before: Versions, after: Versions, key: VersionKey, replaced: Replaced) {
  require are_in_order(before),
    only_adds_version(before, after, key),
    keeps_order(before, key, replaced)
  require after.row(key) is some(version) and identical(version.replaces, replaced)
  claim are_in_order(after)

  prove every older: Set<VersionId>, group: Group {
    if holds_history(before, key, replaced, older)
        and not older.has(key.1)
        and not group.keys.is_empty() {
      any latest in group.keys { is_latest(after, group.keys, latest) }
    }
  } by {
    keys = group.keys
    if keys.has(key) {
      // Neither the new version nor any in its history replaces one of these.
      newer = keys.filter(other => other.0 != key.0 or not older.has(other.1))
      prove is_latest(after, keys, latest_of(before, newer))
    }
  }
}

spec fn replaces_one_at_most(versions: Versions, key: VersionKey) -> Bool {
  every a: VersionKey, b: VersionKey {
    if replaces(versions, key, a) and replaces(versions, key, b) { a == b }
  }
}

// These versions branch at `one` and `other`, and none of them joins two branches.
spec fn branches(
  versions: Versions,
  keys: [VersionKey],
  one: VersionKey,
  other: VersionKey,
) -> Bool {
  keys.has(one)
    and keys.has(other)
    and one != other
    and (every key in keys {
      replaces(versions, one, key) == replaces(versions, other, key)
    })
    and every later in keys {
      replaces_one_at_most(versions, later)
        or every key in keys { not replaces(versions, later, key) }
    }
}

proof fn two_stand(
  versions: Versions,
  entry: EntryId,
  keys: [VersionKey],
  one: VersionKey,
  other: VersionKey,
) {
  require are_in_order(versions), branches(versions, keys, one, other)
  require every key in keys { key.0 == entry and versions.row(key) is not none }
  require every later: VersionKey {
    every key in keys {
      if replaces(versions, later, key) { keys.has(later) }
    }
  }

  claim has_rivals(versions, entry)

  (first, second) = two_latest(versions, keys, one, other)
  prove stands(versions, first) and stands(versions, second)
}

// Take away a latest version, and the rest have two. It can only have replaced one of those.
spec fn two_latest(
  versions: Versions,
  keys: [VersionKey],
  one: VersionKey,
  other: VersionKey,
) -> (VersionKey, VersionKey) {
  require are_in_order(versions), branches(versions, keys, one, other)
  claim result.0 != result.1 and keys.has(result.0) and keys.has(result.1)
  claim is_latest(versions, keys, result.0) and is_latest(versions, keys, result.1)
  decreases keys.size

  latest = latest_of(versions, keys)
  rest = keys.filter(key => key != latest)
  prove rest.size < keys.size
  if latest == one or latest == other {
    prove rest.has(one) or rest.has(other)
    return (latest, latest_of(versions, rest))
  }

  prove branches(versions, rest, one, other)
  (first, second) = two_latest(versions, rest, one, other)
  (latest, if replaces(versions, latest, first) { second } else { first })
}
