// The crystal that's being worked on.
import ./crystal/recipe { Recipe }
import ./crystal/specimens

pub var crystal: Recipe = specimens.all[0].recipe
pub live model = @crystal.cut()

pub fn replace_with(next: Recipe) { @crystal = next }
