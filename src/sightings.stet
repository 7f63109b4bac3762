// A line of a census, and the reasons that two such lines can't be about one person.
import unicode
import ./names { Name, NameForms }

// These ranges are wide enough for any real record, and catch a mistake such as a year typed as an
// age.
pub type Year = Int where 1000 <= it <= 9999
pub type Age = Int where 0 <= it <= 150

// By how many years the births that two sightings imply may differ.
pub type Tolerance = Int where 0 <= it <= 150

// A household in one census. Its label is folded, ready to be compared.
pub data Place { year: Year, household: Text }

pub fn Place.new(year: Year, written_household: Str) -> Place {
  Place { year, household: unicode.name_key(written_household) }
}

pub data Sighting {
  line: Size,  // in the census file
  place: Place,
  written_household: Text,
  name: Name,
  age: Age?,
  source: Text = "",  // the historian's own reference, such as a page number
  slipped_age: Age? = none,  // the written age, if it's been ruled a slip and so isn't in `age`
  has_slipped_name: Bool = false,  // if so, all of `name` but `written` is the register's
  is_second_count: Bool = false,  // ruled to be the same person again, in one census
}

// Between sightings, a blank age stands for any age up to this.
const oldest_blank_age = 110

// The latest and the earliest birth that the sighting allows. They differ only if its age is blank.
pub fn Sighting.born_by(self) -> Int { @birth_year() else @place.year }

pub fn Sighting.born_from(self) -> Int { @place.year - (@age else oldest_blank_age) }

pub fn Sighting.birth_year(self) -> Int? { @place.year - (try @age) }

// What the historian has said that sightings are to be judged by.
pub data Criteria { forms: NameForms, tolerance: Tolerance }

pub type Conflict = ages | same_census | names

// The rule on ages as a historian would put it: between two censuses, a person grows older by the
// years that have passed, give or take the tolerance. A blank age is 0 to 110.
pub spec fn ages_conflict(a: Sighting, b: Sighting, tolerance: Int) -> Bool {
  years_passed = b.place.year - a.place.year
  match (a.age, b.age) {
    (some(first), some(second)) => (second - first - years_passed).abs() > tolerance
    (none, some(second)) => not (-tolerance <= second - years_passed <= 110 + tolerance)
    (some(first), none) => not (-tolerance <= first + years_passed <= 110 + tolerance)
    (none, none) => years_passed.abs() > 110 + tolerance
  }
}

// Returns why these can't be the same person, or none if they can. Ages come before other reasons,
// since only they can split an entry.
pub fn Criteria.conflict(self, a: Sighting, b: Sighting) -> Conflict? {
  claim (result == :ages) == ages_conflict(a, b, @tolerance)
  claim (result is none) == @allow(a, b)

  // Spellings that are listed as variants of one name never count as a conflict.
  claim if @forms.differ_only_by_variants(a.name, b.name) { result != :names }

  if @is_born_too_late(a, b) or @is_born_too_late(b, a) {
    :ages
  } else if a.place.year == b.place.year
      and a.line != b.line
      and not (a.is_second_count or b.is_second_count) {
    :same_census
  } else if not @forms.agree(a.name, b.name) {
    :names
  } else {
    none
  }
}

// Whether both sightings can belong to one life.
pub spec fn Criteria.allow(self, a: Sighting, b: Sighting) -> Bool {
  not ages_conflict(a, b, @tolerance)
    and (a.place.year != b.place.year or a.line == b.line or a.is_second_count or b.is_second_count)
    and @forms.differ_only_by_variants(a.name, b.name)
}

fn Criteria.is_born_too_late(self, sighting: Sighting, other: Sighting) -> Bool {
  sighting.born_from() - other.born_by() > @tolerance
}
