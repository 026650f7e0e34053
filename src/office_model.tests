// Two officers work on one street in any order, and the server is compared with a plain model. The
// proofs say what can't happen. This checks that what an officer asks for does.
import calls { Edit, Seen }
import server/scenarios { TestClient, anonymous, kill, start }
import ../share/changes
import ../share/examples { covering, every_day, hours, march, rule }
import ../share/restriction { Meter, Restriction }
import ./drafting
import ./drafts
import ./helpers/driver { offered, offered_in, tried }
import ./helpers/office { Office, open_office }
import ./main { play }
import ./people { invited }
import ./review

// Few of each, so that the officers often meet. A closure is known by the meter where it starts.
type Who = Int where 0 <= it <= 1
type Which = Int where 0 <= it <= 1
type Extent = Int where 1 <= it <= 3

type Step =
  | resize(Who, Which, Extent)
  | remove(Who, Which)
  | add(Who)
  | undo(Who, Which)
  | publish(Who)
  | discard(Who)
  | crash

type Steps = List<Step> where it.size <= 12

// What an officer saw of a closure's length, and what they want. It's 0 if there's no closure.
data Wish { saw: Int, wants: Int }

// `lengths` has a place for every five meters, and `wishes` has each officer's, by place.
data Model { lengths: List<Int>, wishes: List<Map<Int, Wish>>, next_place: Int }

fn Model.proposed(self, who: Who, place: Int) -> Int {
  @wishes[who].get(place)?.wants else @lengths[place]
}

fn Model.wish(edit self, who: Who, place: Int, wants: Int) {
  saw = @wishes[who].get(place)?.saw else @lengths[place]
  _ = @wishes[who].swap_remove(place)
  if wants != saw or wants != @lengths[place] { @wishes[who][place] = Wish { saw, wants } }
}

fn Model.has_clash(self, who: Who) -> Bool {
  @wishes[who].any((place, it) => it.saw != @lengths[place])
}

fn Model.may_publish(self, who: Who) -> Bool { not @wishes[who].is_empty() and not @has_clash(who) }

fn closure(place: Int, length: Int) -> Restriction {
  always = rule(:no_waiting, 9, hours(every_day, "00:00", "00:00"), :nobody)
  covering(Meter(place * 5), Meter(place * 5 + length), always)
}

fn closures(lengths: [Int]) -> List<Restriction> {
  List
    .filled_by(lengths.size, i => Int(i))
    .filter(i => lengths[i] > 0)
    .map(i => closure(i, lengths[i]))
}

fn in_order(restrictions: changes.Restrictions) -> List<Restriction> {
  restrictions.values().sorted_by(it => it.span.start)
}

fn check_against_model(steps: [Step]) {
  first = open_office()
  desks = [copy first, Office { ..first, officer: invited("pat", :officer).0 }]
  var model = Model { lengths: [2, 2] + List.filled(14, 0), wishes: [Map(), Map()], next_place: 2 }
  first.publish(closures(model.lengths))
  var draft_ids = desks.map(desk => desk.draft("Works", []))
  base = first.officer.send(Server.drafts.one(draft_ids[0])).base
  closure_ids = base.keys().sorted_by(id => base[id].span.start)

  for step in steps {
    match step {
      :resize(who, which, length) if model.proposed(who, which) > 0 => {
        change = Edit.of(closure(which, model.proposed(who, which)), closure(which, length))
        _ = desks[who].officer.send(
          Server.drafting.change_restriction(draft_ids[who], closure_ids[which], change)
        )
        model.wish(who, which, length)
      }
      :remove(who, which) if model.proposed(who, which) > 0 => {
        seen = Seen.of(closure(which, model.proposed(who, which)))
        desks[who].officer.send(
          Server.drafting.remove_restriction(draft_ids[who], closure_ids[which], seen)
        )
        model.wish(who, which, 0)
      }
      :resize(_, _, _) | :remove(_, _) => {}
      :add(who) => {
        desks[who].officer.send(
          Server.drafting.add_restriction(draft_ids[who], closure(model.next_place, 1))
        )
        model.wish(who, model.next_place, 1)
        model.next_place += 1
      }
      :undo(who, which) => {
        desks[who].officer.send(Server.drafting.undo(draft_ids[who], closure_ids[which]))
        _ = model.wishes[who].swap_remove(which)
      }
      :publish(who) if model.may_publish(who) => {
        desks[who].submit_and_publish(draft_ids[who])
        expect in_order(first.manager.send(Server.drafts.one(draft_ids[who])).base)
          == closures(model.lengths)
        for place, it in replace(edit model.wishes[who], Map()) { model.lengths[place] = it.wants }
        draft_ids[who] = desks[who].draft("Works", [])
      }
      :publish(who) => expect desks[who].submit(draft_ids[who]) fails e and e.kind is :invalid
      :discard(who) => {
        desks[who].officer.send(Server.review.discard(first.seen(draft_ids[who])))
        model.wishes[who].clear()
        draft_ids[who] = desks[who].draft("Works", [])
      }
      :crash => {
        kill()
        start([])
      }
    }

    compare(model, first.officer, draft_ids)
  }
}

fn compare(model: Model, officer: TestClient, draft_ids: [Text]) {
  (from, to) = (march(2, "09:00"), march(2, "10:00"))
  check_offers(offered(anonymous(), none, from, to), model.lengths)

  for who, id in draft_ids {
    proposed = List.filled_by(16, place => model.proposed(Who(who), place))
    outcome = tried(officer, id, none, from, to).outcome
    if model.has_clash(Who(who)) {
      expect outcome is :mistake(why) and why.contains("can't be published as it is")
    } else {
      check_offers(offered_in(outcome), proposed)
    }

    shown = officer.send(Server.drafts.one(id))
    expect in_order(changes.apply(shown.base, shown.changes)) == closures(proposed)
  }
}

fn check_offers(spans: [(Int, Int)], lengths: [Int]) {
  for meter in 0..80 {
    expect spans.any(((from, to)) => from <= meter < to) == (meter % 5 >= lengths[meter / 5])
  }
}

test "drafts and answers agree with a plain model" (steps: Steps) with scenarios {
  set_time_limit(2m)
  play(() => check_against_model(steps))
}

test "a clash stands through another edit, and is settled by undoing the change" with scenarios {
  play(() => check_against_model([
    :resize(0, 0, 3), :add(0), each(:resize(1, 0, 1), :remove(1, 0)), :publish(1), :publish(0),
    :resize(0, 0, each(1, 2)), :publish(0), :crash, :undo(0, 0), :resize(0, 0, 3), :publish(0),
  ]))
}
