// Nothing calls this code. Its proofs show that no reply depends on what mustn't affect it, whether
// through a list, a count, an order or a refusal. Add a case for each new query that reads the
// store.
import server/backend { Now, Staff, Tx, User }
import server/private_rows { Private }
import ../share/clock { CalendarMinute }
import ../share/stay { Spot, Stay }
import ./account
import ./draft { Draft }
import ./drafts
import ./permits
import ./search { PermitChoice }
import ./state { Resident, State }
import ./stays
import ./streets
import ./trial

// What a visitor or a resident may ask, with its arguments.
pub type Query =
  | find(PermitChoice, CalendarMinute?, CalendarMinute?, Text, Spot?)
  | street_list(Text)
  | street(Text)
  | permit_list
  | my_stays
  | saved_stays
  | usual_permit
  | me
  | my_name

pub type StaffQuery = draft_list | count_waiting | history(Text) | draft(Text) | to_describe(Text)

// Adding, changing or discarding a draft, whatever it says and at whatever stage it is, makes no
// difference to what anyone is told about parking.
pub fn ignores_drafts(
  db: State,
  id: Text,
  any_draft: Private<Draft>?,
  user: User?,
  now: Now,
  query: Query,
) -> ProofOnly<Bool> fails nothing {
  claim result

  same_reply(db, with_draft(copy db, id, any_draft), user, now, query)
}

// Nor does it affect whether a stay can be saved, or what's saved.
pub fn saving_ignores_drafts(
  edit db: State,
  id: Text,
  any_draft: Private<Draft>?,
  user: User,
  edit tx: Tx,
  stay: Stay,
) -> ProofOnly<Bool> fails nothing {
  claim result

  saves_alike(edit db, with_draft(copy db, id, any_draft), user, edit tx, stay)
}

// A resident's stays and usual permit make no difference to what anyone else is told.
pub fn ignores_others_stays(
  db: State,
  owner_id: Text,
  any_stays: Private<Resident>?,
  user: User?,
  now: Now,
  query: Query,
) -> ProofOnly<Bool> fails nothing {
  claim result

  if user?.id == owner_id { return proof_only(true) }
  same_reply(db, with_resident(copy db, owner_id, any_stays), user, now, query)
}

// So saving a stay doesn't reveal that someone else means to park there.
pub fn saving_ignores_others_stays(
  edit db: State,
  owner_id: Text,
  any_stays: Private<Resident>?,
  user: User,
  edit tx: Tx,
  stay: Stay,
) -> ProofOnly<Bool> fails nothing {
  claim result

  if user.id == owner_id { return proof_only(true) }
  saves_alike(edit db, with_resident(copy db, owner_id, any_stays), user, edit tx, stay)
}

// Nor do the staff's own screens depend on anyone's stays.
pub fn staff_queries_ignore_stays(
  db: State,
  owner_id: Text,
  any_stays: Private<Resident>?,
  staff: Staff,
  now: Now,
  query: StaffQuery,
) -> ProofOnly<Bool> fails nothing {
  claim result

  other = with_resident(copy db, owner_id, any_stays)
  match query {
    :draft_list => agree(db, other, it => drafts.list(staff, it))
    :count_waiting => agree(db, other, it => drafts.count_waiting(staff, it))
    :history(id) => agree(db, other, it => drafts.for_street(staff, it, id))
    :draft(id) => agree(db, other, it => drafts.one(staff, it, now, id))
    :to_describe(id) => agree(db, other, it => streets.to_describe(staff, it, id))
  }
}

// Nor does a search that's tried against a draft, though it may use the caller's own usual permit.
pub fn trying_ignores_others_stays(
  db: State,
  owner_id: Text,
  any_stays: Private<Resident>?,
  staff: Staff,
  now: Now,
  id: Text,
  choice: PermitChoice,
  start: CalendarMinute?,
  end: CalendarMinute?,
) -> ProofOnly<Bool> fails nothing {
  claim result

  if User.of_staff(staff).id == owner_id { return proof_only(true) }
  other = with_resident(copy db, owner_id, any_stays)
  agree(db, other, it => trial.find(staff, it, now, id, choice, start, end))
}

fn same_reply(db: State, other: State, user: User?, now: Now, query: Query) -> ProofOnly<Bool> {
  match query {
    :find(choice, start, end, name, leaving) =>
      agree(db, other, it => search.find(user, it, now, choice, start, end, name, leaving: leaving))
    :street_list(name) => agree(db, other, it => streets.list(user, it, name))
    :street(id) => agree(db, other, it => streets.one(user, it, id))
    :permit_list => agree(db, other, it => permits.list(user, it))
    :saved_stays => agree(db, other, it => stays.saved(user, it))
    :usual_permit => agree(db, other, it => stays.usual_permit(user, it))
    :me => agree(db, other, it => account.me(user, it))
    :my_stays if user is some(member) => agree(db, other, it => stays.mine(member, it, now))
    :my_name if user is some(member) => agree(db, other, it => account.my_name(member, it))
    :my_stays | :my_name => proof_only(true)  // A visitor is turned away before these run.
  }
}

fn saves_alike(
  edit db: State,
  take other: State,
  user: User,
  edit tx: Tx,
  stay: Stay,
) -> ProofOnly<Bool> {
  first = reply(() => stays.save(user, edit db, edit tx, stay))

  // allow(lost-edit): this is the same call in another world, which is only compared.
  second = reply(() => stays.save(user, edit other, edit tx, stay))
  proof_only(identical(first, second) and db.resident(user.id) == other.resident(user.id))
}

fn agree<T, E>(db: State, other: State, ask: fn(State) -> T fails E) -> ProofOnly<Bool> {
  (first, second) = (reply(() => ask(db)), reply(() => ask(other)))
  proof_only(identical(first, second))
}

type Reply<T, E> = replied(T) | refused(E)

fn reply<T, E>(call: fn() -> T fails E) -> Reply<T, E> {
  :replied(call() catch refusal { return :refused(refusal) })
}

fn with_draft(take db: State, id: Text, row: Private<Draft>?) -> State {
  if row is some(saved) { db.drafts.put(id, saved) } else { db.drafts.remove(id) }
  db
}

fn with_resident(take db: State, id: Text, row: Private<Resident>?) -> State {
  if row is some(saved) { db.residents.put(id, saved) } else { db.residents.remove(id) }
  db
}
