// Names for moths, most of them borrowed from real ones.
const names = """
  Ash Brindle Carpet Dagger Ermine Footman Gothic Heath Ivory Juniper Kitten Lackey Magpie Nutmeg
  Olive Pug Quaker Rustic Sallow Tussock Umber Vestal Wainscot Yarrow Alder Bramble Cinder Drinker
  Emerald Fern Ghost Herald Inkling Jasper Knot Lappet Mocha Nettle Ochre Pepper Quill Rivulet
  Satin Thorn Usher Velvet Wisp Yew Argent Blossom Clay Dart Ember Flame Gem Hazel
  """.words()
  .list()
  .map(name => Text(name))

// A night has up to twelve moths of your own, and then two wild ones.
const names_a_night = 14

// No two moths that are alive together share a name, and none has a parent's.
pub fn name_of(night: Int, number: Int) -> Text {
  names[((night - 1) * names_a_night + number).floor_mod(names.size)]
}

expect Set.of(names).size == 56
expect [name_of(1, 0), name_of(2, 1)] == ["Ash", "Pug"]
