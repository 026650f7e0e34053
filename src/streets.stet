// The streets, which a manager adds and describes.
import calls { Edit }
import text_search
import server/backend { Now, Staff, Tx, User }
import ../share/clock { Day }
import ../share/restriction { Restriction }
import ../share/street { Details, Label, Length }
import ./access
import ./london
import ./state { State, Street }

pub data ShownStreet {
  key id: Text,
  details: Details,
  length: Length,
  restrictions: List<Restriction>,  // The published ones.
  published_at: Moment?,
}

pub fn shown(db: State, id: Str, saved: Street) -> ShownStreet {
  ShownStreet {
    id,
    details: saved.details,
    length: saved.length,
    restrictions: db.published(id).values(),
    published_at: db.plans.get(id)?.published_at,
  }
}

// `total` counts all the streets that match, of which only the first are sent.
pub data Listing { streets: List<ShownStreet>, total: Int }

const most_listed = 30

export query list(user: User?, db: State, name: Text) -> Listing by anyone {
  visible = with_name(db, name).filter(id => access.may_see_street(db, user, id))
  in_order = visible.map(id => (sort_key(access.street(db, user, id).details), copy id)).sorted()
  first = in_order[..min(visible.size, most_listed)]
  Listing {
    streets: first.map(((_, id)) => shown(db, id, access.street(db, user, id))),
    total: visible.size,
  }
}

// The ids of the streets that match a search, whether or not they're public.
pub fn with_name(db: State, name: Str) -> List<Text> {
  claim every id: Text {
    if is_named(db, id, name) { result.has(id) }
  }

  wanted = plain(name)  // Anyone can send a very long name, so it's only read once.
  db.streets.all().to_list().filter_map(((id, street)) => {
    if plain(street.details.full_name()).contains(wanted) { copy id } else { none }
  })
}

pub spec fn is_named(db: State, id: Str, name: Str) -> Bool {
  db.streets.row(id) is some(street) and plain(street.details.full_name()).contains(plain(name))
}

export query one(user: User?, db: State, id: Text) -> ShownStreet by anyone {
  shown(db, id, access.street(db, user, id))
}

// London's date, by which the page leaves out restrictions that have ended.
export query today(_user: User?, now: Now) -> Day by anyone { london.day_at(now) }

export query to_describe(staff: Staff, db: State, id: Text) -> ShownStreet {
  access.check_manager(staff.role)
  shown(db, id, access.any_street(db, staff, id))
}

export mutation add(
  staff: Staff,
  edit db: State,
  edit tx: Tx,
  name: Label,
  side: Label,
  length: Length,
) -> Text {
  access.check_manager(staff.role)
  id = tx.new_id()
  details = Details { name, side }
  check_is_distinct(db, id, details)
  db.streets.insert(id, Street { details, length })
  id
}

export mutation describe(staff: Staff, edit db: State, id: Text, change: Edit<Details>) -> Details {
  access.check_manager(staff.role)
  saved = access.any_street(db, staff, id)
  details = change.over(saved.details)
  if details.landmarks.find_where(it => it.meter > saved.length) is some(at) {
    message = "The street ends at {saved.length} m."
    fail calls.invalid(message, field: "landmarks[{at}].meter")
  }

  check_is_distinct(db, id, details)
  db.streets.put(id, Street { details, length: saved.length })
  details
}

// A hidden street doesn't count, so that one with the wrong length can be replaced.
fn check_is_distinct(db: State, id: Str, details: Details) {
  if details.is_hidden { return }
  for row in db.streets.all() {
    other = row.value().details
    if row.key() != id and not other.is_hidden and sort_key(other) == sort_key(details) {
      fail calls.invalid("That side of {other.name} is already listed.", field: "side")
    }
  }
}

pub fn sort_key(details: Details) -> (Text, Text) { (plain(details.name), plain(details.side)) }

// Only their words tell two names apart, and not case, accents, spacing or punctuation.
fn plain(name: Str) -> Text {
  var spaced = ""
  for letter in text_search.fold(name).chars {
    match letter {
      '\'' => {}  // "John's" is also written "Johns".
      '!'..='/' | ':'..='@' | '['..='`' | '{'..='~' => spaced.push(' ')
      else => spaced.push_char(letter)
    }
  }

  spaced.words().list().join(" ")
}
