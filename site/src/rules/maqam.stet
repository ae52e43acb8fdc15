// A maqam's scale is a chain of note groups, each beginning on the last note of the one before.
import json { Json }
import ./jins { Example, Jins }
import ./pitch { octave }
import ./scale { Degree, Scale }

// Sikah is too short to be the upper group, which always has four notes.
pub const upper_choices: List<Jins> = [:rast, :bayati, :hijaz, :nahawand]

pub data Maqam { lower: Jins, upper: Jins } where upper != :sikah
pub Maqam is Json

pub const pairings = Jins.all.flat_map(lower => upper_choices.map(upper => Maqam { lower, upper }))

// A jins, and the degrees of the scale that it covers.
pub data Group { jins: Jins, first: Degree, last: Degree }

pub fn Maqam.groups(self) -> List<Group> {
  claim result.size >= 2 and result[0].first == 0
  claim every i in 1..result.size { result[i].first == result[i - 1].last }

  shared = shared_degree(@lower)
  var groups: List<Group> = [
    Group { jins: @lower, first: 0, last: shared },
    Group { jins: @upper, first: shared, last: shared + 3 },
  ]

  // Sikah leaves room for the start of a third group, which by custom is Rast.
  if @lower is :sikah { groups.push(Group { jins: :rast, first: 5, last: 7 }) }
  groups
}

pub table shared_degree(lower: Jins) -> Degree {
  :sikah             => 2
  :bayati or :hijaz  => 3
  :rast or :nahawand => 4
}

pub fn Maqam.scale(self, example: Example) -> Scale {
  var offsets = List.filled(8, 0)
  for group in @groups() {
    tuning = jins.offsets(group.jins, example)
    for degree in group.first..=group.last {
      offsets[degree] = offsets[group.first] + tuning[degree - group.first]
    }
  }

  // Two groups of four stop a note short of the octave.
  offsets[7] = octave
  Scale.from_offsets(offsets) else panic("an example's notes are out of order")
}

// Where the scale is usually written. Sikah begins on Rast's third note, and Iraq an octave below
// its seventh, so even their homes depend on who's playing.
pub fn Maqam.usual_home(self, example: Example) -> Int {
  rast = Maqam { lower: :rast, upper: :rast }.scale(example).offsets
  match (@lower, @upper) {
    (:sikah, :bayati) => rast[6] - octave
    (:sikah, _) => rast[2]
    (:nahawand, :bayati) | (:bayati | :hijaz, _) => 200
    (:rast | :nahawand, _) => 0
  }
}

pub fn Maqam.name(self) -> Str? { name_of(@lower, @upper) }

// Several maqamat have a choice of upper groups, so a name can cover two pairings.
table name_of(lower: Jins, upper: Jins) -> Str? {
  :rast     | :rast or :nahawand => "Rast"
  :rast     | :bayati            => "Nairuz"
  :rast     | :hijaz             => "Suznak"
  :bayati   | :rast or :nahawand => "Bayati"
  :bayati   | :hijaz             => "Bayati Shuri"
  :hijaz    | :rast or :nahawand => "Hijaz"
  :nahawand | :hijaz             => "Nahawand"
  :nahawand | :bayati            => "Ushaq Masri"
  :sikah    | :rast              => "Sikah"
  :sikah    | :bayati            => "Iraq"
  :sikah    | :hijaz             => "Huzam"
  _         | _                  => none
}
