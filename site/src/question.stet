// What a search asks, and the address that keeps it.
import ../../share/clock { Period }
import ../../share/stay { Spot }

// A search is of the published guide, or is tried against one draft. In the guide, it may name a
// street, and a saved stay that it's to find somewhere else for.
pub type Scope = guide(street: Text, leaving: Spot?) | draft(id: Text)

pub const whole_guide: Scope = :guide("", none)

pub data Question { scope: Scope, permit: Text, stay: Period }

pub fn Question.address(self) -> Href {
  (permit, start, end) = (@permit, @stay.start, @stay.end)
  match @scope {
    :guide(street, none) => "/?permit={permit}&start={start}&end={end}&street={street}"
    :guide(street, some(leaving)) =>
      "/?permit={permit}&start={start}&end={end}&street={street}&leaving={leaving.text()}"
    :draft(id) => "/drafts/{id}/try?permit={permit}&start={start}&end={end}"
  }
}
