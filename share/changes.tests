import ./examples { covering, loading_period, resident_hours, suspension }

fn published() -> Restrictions {
  var restrictions = Restrictions()
  restrictions["bay"] = covering(10, 60, resident_hours())
  restrictions["loading"] = covering(30, 40, loading_period())
  restrictions
}

fn changing(id: Str, after: Restriction?) -> Changes {
  var changes = Changes()
  record(edit changes, published(), id, after)
  changes
}

test "two drafts that change different restrictions can be published in either order" {
  (adding, removing) = (changing("works", covering(0, 9, suspension())), changing("loading", none))
  expect not any_clash(apply(published(), adding), removing)
  both = apply(apply(published(), adding), removing)
  expect both.keys().sorted() == ["bay", "works"]
  expect both == apply(apply(published(), removing), adding)
}

test "two drafts that change the same restriction clash, even if the second is edited again" {
  now_published = apply(published(), changing("bay", each(none, covering(0, 60, resident_hours()))))
  var late = changing("bay", covering(10, 70, resident_hours()))
  expect any_clash(now_published, late)
  record(edit late, now_published, "bay", covering(10, 75, resident_hours()))
  expect any_clash(now_published, late)
}

test "a change that's put back by hand is no change" {
  var changes = changing("bay", covering(10, 70, resident_hours()))
  record(edit changes, published(), "works", covering(0, 9, suspension()))
  record(edit changes, published(), "bay", covering(10, 60, resident_hours()))
  record(edit changes, published(), "works", none)
  expect changes.is_empty()
}
