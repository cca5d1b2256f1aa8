// The crystals that someone has kept on the shelf, in this browser.
import json { Json }
import storage
import ./bench
import ./crystal/caption { Caption }
import ./crystal/code
import ./crystal/recipe { Recipe }
import ./crystal/specimens

pub data Kept { key code: Text, name: Text, crystal: Recipe }

data Saved { codes: List<Text> = [] }
Saved is Json

live saved = storage.slot("shelf", Saved {})

pub live kept = @saved.value.codes.filter_map(text => {
  crystal = try code.parse(text)
  Kept { code: text, name: Caption(crystal, try crystal.cut()).title, crystal }
})

pub live has_current = @saved.value.codes.has(code.write(bench.crystal))
pub live can_keep = bench.model is not none and specimens.all.all(it => it.recipe != bench.crystal)

pub fn set_kept(is_kept: Bool) {
  bench.settle()
  current = code.write(bench.crystal)
  @saved.change(shelf => {
    shelf.codes.retain(it => it != current)
    if is_kept { shelf.codes.insert(0, current) }
  })
}
