// Boats for generated surveys. Their names overlap far more than a real boat's do.
import random

pub table Noun | plural: Str {
  winch        | "winches"
  shelf        | "shelves"
  battery      | "batteries"
  bolt         | "bolts"
  seacock      | "seacocks"
  hose         | "hoses"
  chainplate   | "chainplates"
  mast         | "masts"
  boom         | "booms"
}

pub type Modifier = port | starboard | main | inlet | drain | bronze | keel
pub type Area = rig | hull | plumbing

pub table Location | words: Str {
  sink             | "under the sink"
  winch            | "beside a winch"
}

// A part. Each short name is its noun with some of these modifiers.
pub data Thing {
  modifiers: List<Modifier>,
  noun: Noun,
  area: Area,
  short_names: List<List<Modifier>> = [[]],
  is_plural: Bool = false,
  location: Location? = none,
}

pub fn Thing.name_with(self, modifiers: [Modifier]) -> Text {
  noun = if @is_plural { @noun.plural } else { @noun.name }
  "{modifiers.map(modifier => "{modifier.name} ").join("")}{noun}"
}

// Returns whether these words, with the part's noun, would be true of it.
pub fn Thing.answers_to(self, modifiers: [Modifier], location: Location?) -> Bool {
  modifiers.all(word => @modifiers.has(word) or @short_names.any(short => short.has(word)))
    and (location is none or location == @location)
}

pub const sample: List<Thing> = [
  Thing { modifiers: [:main], noun: :mast, area: :rig },
  Thing { modifiers: [], noun: :boom, area: :rig, short_names: [] },
  Thing { modifiers: [:port], noun: :chainplate, area: :rig },
  Thing { modifiers: [:starboard], noun: :chainplate, area: :rig },
  Thing { modifiers: [:keel], noun: :bolt, area: :hull, is_plural: true },
  Thing {
    modifiers: [:bronze, :inlet],
    noun: :seacock,
    area: :plumbing,
    short_names: [[], [:inlet]],
  },
  Thing { modifiers: [:drain], noun: :seacock, area: :plumbing, location: :sink },
  Thing { modifiers: [:inlet], noun: :hose, area: :plumbing },
]

fn some_of(edit rng: random.Rng, modifiers: [Modifier]) -> List<Modifier> {
  var chosen = List<Modifier>()
  for modifier in modifiers {
    if rng.below(5) < 2 { chosen.push(modifier) }
  }

  chosen
}

// Returns whether the full description of one would fit the other, which the rules refuse.
fn describes(thing: Thing, other: Thing) -> Bool {
  thing.noun == other.noun
    and (thing.is_plural or not other.is_plural)
    and other.answers_to(thing.modifiers, thing.location)
}

pub fn generate(seed: u64) -> List<Thing> {
  var rng = random.new(seed), boat = List<Thing>()
  (noun_count, area_count) = (1 + rng.below(4), 1 + rng.below(2))
  for _ in 0..2 + rng.below(20) {
    modifiers = some_of(edit rng, Modifier.all[..5])
    short_names = [some_of(edit rng, modifiers), some_of(edit rng, modifiers)]
    thing = Thing {
      modifiers,
      noun: Noun.all[rng.below(noun_count)],
      area: Area.all[rng.below(area_count)],
      short_names: short_names.filter(short => short != modifiers),
      is_plural: rng.below(5) == 0,
      location: Location.all.get(rng.below(6)),
    }

    if not boat.any(other => describes(thing, other) or describes(other, thing)) {
      boat.push(thing)
    }
  }

  boat
}

// The parts' ids are p0, p1 and so on.
pub fn rules_for(boat: [Thing]) -> Text {
  var text = "noun shelf plural shelves\n"
  for at, thing in boat {
    text.add("part p{at} \"{thing.name_with(thing.modifiers)}\" in {thing.area.name}")
    for short in thing.short_names { text.add(" short \"{thing.name_with(short)}\"") }
    if thing.location is some(location) { text.add(" located \"{location.words}\"") }
    text.add(if thing.is_plural { " plural\n" } else { "\n" })
  }

  text
}
