// Reading and writing the cursors of /flags.
//
// They're the store's cursors for the table of flags. The store only reads or writes one as it
// makes a page of that table, so each method here asks for a page of one row.
import server/store
import ./flags { Flag }
import ./state { FlagKey, State }
import ./work { BatchId }

// A cursor may point at a circle's flag, which isn't stored. So `keys` is a copy of the table that
// has those too. Only its keys are ever read.
pub type FlagCursors { keys: store.Table<FlagKey, Moment>, kind: Flag? }

// A list of one kind of flag has cursors of its own.
pub fn FlagCursors.new(state: State, kind: Flag?, circular: [BatchId]) -> FlagCursors {
  var keys = copy state.flags
  for batch in circular { keys.put((Flag.circular.name, batch), Moment.epoch()) }
  FlagCursors { keys, kind }
}

// The first key after this cursor. If it's empty or isn't one of this list's, that's the very
// first.
pub fn FlagCursors.read(self, cursor: Str) -> FlagKey? {
  copy of_kind(@keys, @kind).page<FlagKey>(cursor, 1, (key, _) => copy key).items.first()
}

// The cursor that goes on after this key, or none if it's the last.
pub fn FlagCursors.write(self, last: FlagKey) -> Text? {
  of_kind(@keys, @kind).from(last).page<FlagKey>("", 1, (key, _) => copy key).next
}

// The flags of this kind, or all of them if it's none.
pub fn of_kind(rows: store.Table<FlagKey, Moment>, kind: Flag?) -> store.Iter<FlagKey, Moment> {
  if kind is some(flag) { rows.all().under(flag.name) } else { rows.all() }
}
