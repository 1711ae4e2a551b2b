import random
import ./moth { Moth }
import ./samples { plain, plain_moths }

test "a pair's caterpillars are grown after three leaves, and refuse a fourth" {
  var shed = Shed(plain_moths(3).map(moth => Adult { moth })), rng = random.new(1)
  expect shed.pair(2, 0)
  var clutches = lay_eggs(shed, edit rng)
  expect clutches.map(clutch => "{clutch.mother.moth.name}, {clutch.father.moth.name}")
    == ["Moth 2, Moth 0"]

  edit clutch = clutches[0]
  clutch.feed(:ivy)
  clutch.feed(:dock)
  expect not clutch.is_grown()
  clutch.feed(:ivy)
  clutch.feed(:willow)
  expect clutch.is_grown() and clutch.diet == [:ivy, :dock, :ivy]
}

test "each egg has its own luck, so even identical parents don't lay twins" {
  var shed = Shed(plain_moths(6).map(moth => Adult { moth })), rng = random.new(1)
  for first in [0, 2, 4] { expect shed.pair(first, first + 1) }
  expect Set.of(lay_eggs(shed, edit rng).flat_map(clutch => clutch.eggs)).size == 24
}

test "a clutch has genes from both of its parents" {
  (dark, pale) = (Genes { ..plain, shade: 0 }, Genes { ..plain, shade: 20 })
  adults = [dark, pale].map(looks => Adult { moth: Moth { name: "Parent", genes: looks } })
  var shed = Shed(adults), rng = random.new(1)
  expect shed.pair(0, 1)
  var eggs = List<Genes>()
  for _ in 0..25 { eggs += lay_eggs(shed, edit rng)[0].eggs }
  expect 70 < eggs.count(egg => egg.shade < 10) < 130
}

test "only young that have come out can be kept or left, and they stay in the order of their eggs" {
  var shed = Shed(plain_moths(2).map(moth => Adult { moth })), rng = random.new(1)
  expect shed.pair(0, 1)
  var clutches = lay_eggs(shed, edit rng)
  clutches[0].keep_or_leave(7)
  expect shortfall(clutches) == 0 and not are_ready(clutches)
  for _ in 0..3 { clutches[0].feed(:ivy) }
  for egg in [7, 5, 8, -1] { clutches[0].keep_or_leave(egg) }
  expect shortfall(clutches) == -2 and not are_ready(clutches)
  for egg in [0, 2] { clutches[0].keep_or_leave(egg) }
  expect are_ready(clutches)
  expect kept_young(clutches).map(moth => moth.genes)
    == [1, 3, 5, 7].map(egg => clutches[0].eggs[egg])
}
