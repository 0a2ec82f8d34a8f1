// What a list divides, and the limit on any one owner. A form shows the message after each `where`.

// Ten million tonnes is several times what Iceland has ever landed of all species in a year.
pub const max_catch = 10_000_000_000

pub type Species = Text
  where not it.is_blank() and it.char_count() <= 60, "Enter a species of up to 60 characters."

// A fishing year runs from September to August, and is known by the year in which it starts.
pub type FishingYear = Int where 1984 <= it <= 2199, "Enter a year from 1984 to 2199."

pub type AllowedCatch = Int
  where 1 <= it <= max_catch, "Enter whole kilograms, from 1 to 10,000,000,000."

pub type Percent = Decimal(2)
pub type Cap = Percent where 0 < it <= 100, "Enter a percentage above 0, and up to 100."

pub data Terms { species: Species, year: FishingYear, allowed_catch: AllowedCatch, cap: Cap }

// The most that one owner may get. It's rounded down, so that nobody is a fraction over the cap.
pub fn Terms.cap_kg(self) -> Int {
  claim 0 <= result <= @allowed_catch
  claim result * 10_000 <= @allowed_catch * @cap.units < (result + 1) * 10_000

  @allowed_catch * @cap.units / 10_000
}

pub fn Terms.title(self) -> Text { "{@species} {@year}/{((@year + 1) % 100).zero_pad(2)}" }

expect Terms { species: "Cod", year: 2027, allowed_catch: 999, cap: 12.5 }.cap_kg() == 124
expect Terms { species: "Cod", year: 2099, allowed_catch: 1, cap: 100 }.title() == "Cod 2099/00"
