// Names for moths, most of them borrowed from real ones.
import ./roost { most_guests }
import ./shed { wild_visitors }

const names = """
  Ash Brindle Carpet Dagger Ermine Footman Gothic Heath Ivory Juniper Kitten Lackey Magpie Nutmeg
  Olive Pug Quaker Rustic Sallow Tussock Umber Vestal Wainscot Yarrow Alder Bramble Cinder Drinker
  Emerald Fern Ghost Herald Inkling Jasper Knot Lappet Mocha Nettle Ochre Pepper Quill Rivulet
  Satin Thorn Usher Velvet Wisp Yew Argent Blossom Clay Dart Ember Flame Gem Hazel
  """.words()
  .list()
  .map(name => Text(name))

// A night's own moths have the first of its names, and the next day's wild ones have the rest.
const names_a_night = most_guests + wild_visitors

// No two moths that are alive together share a name, and none has a parent's.
pub fn name_of(night: Int, number: Int) -> Text {
  // The list lasts four nights, and is then gone through again from a little further on.
  first = (night - 1) * names_a_night + (night - 1) / 4 * 5
  names[(first + number).floor_mod(names.size)]
}

pub fn name_of_wild(night: Int, visitor: Int) -> Text { name_of(night, most_guests + visitor) }

expect Set.of(names).size == 56

test "two nights running have no name in common" {
  for night in 1..8 {
    expect Set.of(List.filled_by(28, at => name_of(night + at / 14, at % 14))).size == 28
  }
}

expect [name_of(1, 0), name_of(2, 1)] == ["Ash", "Pug"]
expect [name_of_wild(1, 0), name_of_wild(2, 1)] == ["Magpie", "Drinker"]
