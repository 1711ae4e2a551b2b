// An adult moth, whose looks come from its genes and from what it ate as a caterpillar.
import json { Json }
import ./genes { Genes }

pub table Leaf | label: Str | effect: Str | shade: Int | hue: Int {
  ivy          | "Ivy"      | "darker"    | -1         | 0
  willow       | "Willow"   | "paler"     | 1          | 0
  dock         | "Dock"     | "rustier"   | 0          | 1
  nettle       | "Nettle"   | "greener"   | 0          | -1
  clover       | "Clover"   | "no change" | 0          | 0
}

pub Leaf is Json

pub const meals_to_grow = 3

pub type Diet = List<Leaf> where it.size <= meals_to_grow

pub data Moth { name: Text, genes: Genes, diet: Diet = [] }
pub Moth is Json

// A diet tints the moth that ate it, and isn't passed on.
pub fn Moth.looks(self) -> Genes {
  spec paler = @diet.count(leaf => leaf == :willow) - @diet.count(leaf => leaf == :ivy)
  spec rustier = @diet.count(leaf => leaf == :dock) - @diet.count(leaf => leaf == :nettle)
  claim result.shade == max(0, min(20, @genes.shade + paler))
  claim result.hue == max(0, min(20, @genes.hue + rustier))
  claim Genes { ..result, shade: @genes.shade, hue: @genes.hue } == @genes

  Genes {
    ..@genes,
    shade: genes.shifted(@genes.shade, @diet.sum(leaf => leaf.shade)),
    hue: genes.shifted(@genes.hue, @diet.sum(leaf => leaf.hue)),
  }
}
