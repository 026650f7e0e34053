// What describes a street, apart from its restrictions. Each side of a road is a street of its own.
import ./restriction { Meter }

pub type Length = Meter where it >= 1, "Enter whole meters, from 1 to 5,000."

pub type Label = Text
  where not it.is_blank() and it.char_count() <= 60, "Enter up to 60 characters."

// Something that a driver can see from the road, since the meters aren't painted on it.
pub data Landmark { key id: Int, meter: Meter, name: Label }
pub type Landmarks = List<Landmark> where it.size <= 30, "A street can have up to 30 landmarks."

pub data Details { name: Label, side: Label, landmarks: Landmarks = [], is_hidden: Bool = false }

pub fn Details.full_name(self) -> Text { "{@name}, {@side}" }

// Staff also see hidden streets, and one may have the same name as the street that replaced it.
pub fn Details.name_for_staff(self) -> Text {
  if @is_hidden { "{@full_name()} (hidden)" } else { @full_name() }
}
