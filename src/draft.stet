// A draft as it's saved, and the steps that it may take.
import ../share/changes { Changes, Restrictions }

pub type Title = Text
  where not it.is_blank() and it.char_count() <= 80, "Enter a title of up to 80 characters."

pub type Reason = Text
  where not it.is_blank() and it.char_count() <= 500, "Say why, in up to 500 characters."

// `replaced` is what the street had until then, so that its history can be drawn.
pub data Publication { manager_id: Text, replaced: Restrictions }

pub type Stage = drafting | submitted | sent_back(Reason) | published(Publication)

pub data Draft {
  street_id: Text,
  title: Title,
  author_id: Text,
  changes: Changes = Changes(),
  stage: Stage = :drafting,
  revision: Int = 0,  // This goes up at each save.
  saved_at: Moment = Moment.epoch(),
}

pub fn Draft.is_with_author(self) -> Bool { @stage is :drafting | :sent_back(_) }
pub fn Draft.is_published(self) -> Bool { @stage is :published(_) }

// Whether this person may turn `before` into `after`. Either is none if the draft doesn't exist.
pub fn is_allowed_step(before: Draft?, after: Draft?, user_id: Str, is_manager: Bool) -> Bool {
  earlier =
    before else return after is some(new) and new.author_id == user_id and not new.is_published()
  is_author = earlier.author_id == user_id
  if earlier.is_published() { return false }

  later = after else return is_author or is_manager
  if later.author_id != earlier.author_id or later.street_id != earlier.street_id { return false }
  if earlier.is_with_author() { return is_author and not later.is_published() }

  // It has been submitted, so what it says is fixed.
  if later.title != earlier.title or later.changes != earlier.changes { return false }
  if later.stage is :drafting { is_author } else { is_manager }
}
