// A team's dancers, and the entries that it has paid for.
import json { Json }
import time { Date }
import ./money { Amount }

// Dancers with the same `family` share one bill.
pub data Dancer { family: Text, born: Date }

// `cast` has the dancers' names. Each of them paid an equal share of `paid`.
pub data Entry { title: Text, cast: List<Text>, paid: Amount }

// `dancers` is keyed by name, and includes substitutes who aren't in any routine yet.
pub data Team { dancers: Map<Text, Dancer>, entries: List<Entry> }

Team is Json

pub type TeamError =
  | born_too_late(dancer: Text, age_date: Date)
  | blank_family(dancer: Text)
  | padded_family(dancer: Text)
  | repeated_title(Text)
  | empty_cast(title: Text)
  | unknown_dancer(title: Text, dancer: Text)
  | repeated_dancer(title: Text, dancer: Text)

TeamError is Shown {
  fn text(self) -> Text {
    match self {
      :born_too_late(dancer, age_date) => "{dancer} was born after {age_date}, when ages are taken"
      :blank_family(dancer) => "{dancer} has no family name"
      :padded_family(dancer) => "{dancer}'s family name begins or ends with white space"
      :repeated_title(title) => "two entries are called {title}"
      :empty_cast(title) => "{title} has no dancers"
      :unknown_dancer(title, dancer) => "{title} lists {dancer}, who isn't on the team"
      :repeated_dancer(title, dancer) => "{title} lists {dancer} twice"
    }
  }
}

// The family has a name, and neither end of it is white space, which wouldn't show on a bill.
internal spec fn Dancer.has_trimmed_family(self) -> Bool {
  chars = utf8_chars(@family)
  chars.size > 0 and not is_blank_char(chars[0]) and not is_blank_char(chars[chars.size - 1])
}

internal spec fn Team.has_distinct_titles(self) -> Bool {
  @entries.all_distinct(entry => entry.title)
}

// Everyone in the cast is on the team and is listed once, so its size is its number of dancers.
internal spec fn Team.can_field(self, cast: [Text]) -> Bool {
  cast.all_distinct(name => name) and every name in cast { @dancers.has(name) }
}

internal spec fn Team.is_sound(self, age_date: Date) -> Bool {
  @has_distinct_titles()
    and (every _, dancer in @dancers { dancer.born <= age_date and dancer.has_trimmed_family() })
    and (every entry in @entries { entry.cast.size > 0 and @can_field(entry.cast) })
}

// `age_date` is the day on which the organizer takes ages.
internal fn Team.validate(self, age_date: Date) {
  claim succeeds == @is_sound(age_date)

  for name, dancer in @dancers {
    if dancer.born > age_date { fail TeamError.born_too_late(name, age_date) }
    if dancer.family.is_blank() { fail TeamError.blank_family(name) }
    if is_padded(dancer.family) { fail TeamError.padded_family(name) }
  }

  var titles = Set<Text>()
  for index, entry in @entries {
    invariant every title: Text {
      titles.has(title) == @entries[..index].any(it => it.title == title)
    }

    if not titles.add(entry.title) { fail TeamError.repeated_title(entry.title) }
    if entry.cast.is_empty() { fail TeamError.empty_cast(entry.title) }

    var listed = Set<Text>()
    for position, name in entry.cast {
      invariant every other: Text { listed.has(other) == entry.cast[..position].has(other) }

      if not @dancers.has(name) { fail TeamError.unknown_dancer(entry.title, name) }
      if not listed.add(name) { fail TeamError.repeated_dancer(entry.title, name) }
    }
  }
}

// Whether the name begins or ends with white space. This goes by `is_blank`, since trimming would
// miss the zero-width characters.
fn is_padded(name: Str) -> Bool {
  chars = name.char_list()
  first = chars.first() else return false
  "{first}".is_blank() or "{chars[chars.size - 1]}".is_blank()
}

// Returns the dates of birth of these dancers, who must be on the team.
internal fn Team.births(self, cast: [Text]) -> List<Date> {
  claim result.size == cast.size
  claim every index, name in cast { result[index] == @dancers[name].born }

  cast.map(name => @dancers[name].born)
}
