import ./samples { closed_recipe, mineral }
import ./specimens

expect write(mineral("Fluorite")) == "oh.cube.violet.1_0_0_60.1_1_1_140"

test "any specimen reads back, in any symmetry and with a slider anywhere" (
  which: u8,
  group: Symmetry,
  layers: i16,
) {
  var crystal = copy specimens.all[which % specimens.all.size].recipe
  crystal.set_layers(0, layers)
  crystal.set_symmetry(group)
  expect parse(write(crystal)) == crystal
}

test "a code that the page couldn't have written is refused" {
  expect parse(each("", "oh.cube", "oh.quartz.red", "ih.cube.red", "oh.cube.red.")) is none
  bad_family =
    each("1_0_0", "0_0_0_60", "2_0_0_60", "10_1_0_600", "1_0_0_0", "1_0_0_151", "1_0_x_60")
  expect parse("oh.cube.red.{bad_family}") is none
  expect parse("oh.cube.red.1_1_1_140.{bad_family}") is none
  expect parse("oh.cube.red" + ".1_0_0_60".repeat(9)) is none
}

test "someone's own axes are written as they were given" {
  text =
    each("d4h.45p94_29p59.red.1_0_1_53", "ci.8p144_12p787_7p16_94p26_116p6_87p67.red", "c6.1_8.red")
  expect parse(text).map(write) == text
}

test "a code with axes that would be refused is refused" {
  expect parse(each("oh.1.red", "oh..red", "oh.1_1_1.red", "d4h.1.red", "d4h.1_1_2.red")) is none
  expect parse("d4h.{each("_1", "0_1", "1p00001_1", "1_8p0001", "101_100", "1p1p1_1")}.red") is none
  expect parse(each("c2h.1_1_1_135p01.red", "ci.1_1_1_120_120_120.red")) is none
}

test "any crystal reads back with any name" (group: Symmetry, seed: u32, typed: Text) {
  var crystal = closed_recipe(group, seed) else return
  crystal.name = Name.read(typed + each("", "~", "~oh.cube.red", ".1_0_0_60")) else return
  expect parse(write(crystal)) == crystal
}

test "a code with a name that would be refused is refused" {
  expect parse("{"W".repeat(40)}~oh.cube.red")?.name.text == "W".repeat(40)
  expect parse("{"W".repeat(41)}~oh.cube.red") is none
  expect parse(" ~oh.cube.red") == Recipe(:oh, :red)
}
