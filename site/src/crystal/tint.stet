// The colors that a specimen can have.

pub table Tint | hue: Int | saturation: Int {
  violet       | 272      | 62
  blue         | 222      | 70
  aqua         | 178      | 56
  green        | 146      | 60
  yellow       | 52       | 84
  amber        | 30       | 82
  red          | 352      | 72
  rose         | 326      | 62
  clear        | 205      | 22
}

// Each family's hue is a little way round the color wheel from the specimen's own.
const hue_steps = [0, -22, 18, -40, 34, -11, 9, -56]

pub fn Tint.hue_of(self, family: Int) -> Int {
  (@hue + hue_steps[family % hue_steps.size]).floor_mod(360)
}
