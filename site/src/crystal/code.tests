import ./specimens

expect write(specimens.all[0].recipe) == "oh.cube.violet.1_0_0_60.1_1_1_140"

test "any specimen reads back, in any symmetry and with a slider anywhere" (
  which: u8,
  group: Symmetry,
  layers: i16,
) {
  var crystal = copy specimens.all[which % specimens.all.size].recipe
  crystal.set_layers(0, layers)
  crystal.set_symmetry(group)
  expect parse(write(crystal)) == crystal
}

test "a code that the page couldn't have written is refused" {
  expect parse(each("", "oh.cube", "oh.quartz.red", "ih.cube.red", "oh.cube.red.")) is none
  bad_family =
    each("1_0_0", "0_0_0_60", "2_0_0_60", "10_1_0_600", "1_0_0_0", "1_0_0_151", "1_0_x_60")
  expect parse("oh.cube.red.{bad_family}") is none
  expect parse("oh.cube.red.1_1_1_140.{bad_family}") is none
  expect parse("oh.cube.red" + ".1_0_0_60".repeat(9)) is none
}
