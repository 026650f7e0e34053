// A draft is a set of changes to a street's restrictions, and not a copy of them. So two officers
// can work on one street, and publishing one draft doesn't undo the other.
import ./restriction { Restriction }

pub type Restrictions = Map<Text, Restriction>  // by id

// `before` is what was published when the officer began, and is none for a restriction that they
// add. `after` is none for one that they remove.
pub data Change { before: Restriction?, after: Restriction? }
pub type Changes = Map<Text, Change>  // by the restriction's id

pub fn apply(published: Restrictions, changes: Changes) -> Restrictions {
  claim every id: Text {
    result.get(id)
      == (if changes.get(id) is some(change) { change.after } else { published.get(id) })
  }

  var applied = copy published
  for id, change in changes {
    match change.after {
      some(restriction) => applied[id] = restriction
      none => _ = applied.swap_remove(id)
    }
  }

  applied
}

// Whether another draft has been published meanwhile that changed this restriction too.
pub fn Change.clashes(self, id: Str, published: Restrictions) -> Bool {
  @before != published.get(id)
}

pub fn any_clash(published: Restrictions, changes: Changes) -> Bool {
  claim result == (any id, change in changes { change.before != published.get(id) })

  changes.any((id, change) => change.clashes(id, published))
}

pub fn only_adds(changes: Changes) -> Bool { changes.all((_, change) => change.before is none) }

// A clash is found by a change's `before`, so editing a draft mustn't bring that up to date. A new
// change has what's published, or none if it's an addition.
pub fn still_remembers(earlier: Changes, later: Changes, published: Restrictions) -> Bool {
  later.all((id, change) => match earlier.get(id) {
    some(first) => change.before == first.before
    none => change.before is none or change.before == published.get(id)
  })
}

// An addition replaces nothing, so it clashes with any restriction that has its id.
pub fn add(edit changes: Changes, id: Str, added: Restriction) {
  require not changes.has(id)
  claim changes.get(id) == Change { before: none, after: added }
  claim every other: Text {
    other == id or changes.get(other) == (old changes).get(other)
  }

  changes[id] = Change { before: none, after: added }
}

// Notes what a restriction should become. A second change keeps the first one's `before`, so
// editing again doesn't hide a clash. Putting it back by hand is no change, unless there's a clash.
pub fn record(edit changes: Changes, published: Restrictions, id: Str, after: Restriction?) {
  // The draft then says what was asked for, whatever has been published meanwhile.
  claim apply(published, changes).get(id) == after

  spec first_seen = remembered(old changes, published, id)
  spec is_put_back = after == first_seen and after == published.get(id)
  claim if changes.get(id) is some(change) {
    change.before == first_seen and change.after == after and not is_put_back
  } else {
    is_put_back
  }

  claim every other: Text {
    other == id or changes.get(other) == (old changes).get(other)
  }

  before = if changes.get(id) is some(earlier) {
    copy earlier.before
  } else {
    copy published.get(id)
  }

  if after == before and after == published.get(id) {
    _ = changes.swap_remove(id)
  } else {
    changes[id] = Change { before, after }
  }
}

// The restriction as it was when a draft first changed it, or as it is now if it hasn't.
pub spec fn remembered(changes: Changes, published: Restrictions, id: Str) -> Restriction? {
  if changes.get(id) is some(change) { change.before } else { published.get(id) }
}

// The harm to avoid is losing a colleague's work. An officer changes a restriction, a colleague's
// different version of it is published, and the officer edits theirs again. Whatever they typed,
// their draft then either can't be published or leaves the colleague's version alone.
pub fn keeps_a_colleagues_change(
  edit changes: Changes,
  seen: Restrictions,
  since: Restrictions,
  id: Text,
  first_edit: Restriction?,
  second_edit: Restriction?,
) -> Bool fails nothing {
  claim result

  if changes.has(id) or first_edit == seen.get(id) or since.get(id) == seen.get(id) { return true }
  record(edit changes, seen, id, first_edit)
  record(edit changes, since, id, second_edit)
  any_clash(since, changes) or apply(since, changes).get(id) == since.get(id)
}
