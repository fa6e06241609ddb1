part of corrections

spec fn latest_of(versions: Versions, keys: [VersionKey]) -> VersionKey {
  require are_in_order(versions), not keys.is_empty()
  claim keys.has(result) and is_latest(versions, keys, result)

  prove any key in keys { is_latest(versions, keys, key) } by { has_latest(versions, keys) }

  keys.first_where(key => is_latest(versions, keys, key)) else keys[0]
}

proof fn has_latest(versions: Versions, keys: [VersionKey]) {
  require are_in_order(versions), not keys.is_empty()
  claim any key in keys { is_latest(versions, keys, key) }

  prove every group: Group {
    if identical(group.keys, keys) {
      any key in keys { is_latest(versions, keys, key) }
    }
  }

  prove identical(Group { keys }.keys, keys)
}

spec fn history_of(versions: Versions, entry: EntryId) -> [VersionKey] {
  claim every key: VersionKey {
    result.has(key) == (key.0 == entry and versions.row(key) is not none)
  }

  versions.contents().keys().filter(key => key.0 == entry)
}

pub proof fn order_is_kept(before: Versions, after: Versions, key: VersionKey, replaced: Replaced) {
  require are_in_order(before), gains(before, after, key), keeps_order(before, key, replaced)
  require after.row(key) is some(version) and identical(version.replaces, replaced)
  claim are_in_order(after)

  prove every older: Set<VersionId>, group: Group {
    if holds_history(before, key, replaced, older)
        and not older.has(key.1)
        and not group.keys.is_empty() {
      any latest in group.keys { is_latest(after, group.keys, latest) }
    }
  } by {
    keys = group.keys
    if keys.has(key) {
      // Neither the new version nor any in its history replaces one of these.
      newer = keys.filter(other => other.0 != key.0 or not older.has(other.1))
      prove newer.has(key)
      prove is_latest(after, keys, latest_of(before, newer))
    } else {
      prove is_latest(after, keys, latest_of(before, keys))
    }
  }
}
