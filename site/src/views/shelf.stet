// The row of specimens to choose from.
import ../bench
import ../collection
import ../crystal/recipe { Recipe }
import ../crystal/specimens
import ./gem { Thumbnail }

pub view Shelf() {
  <ul class="shelf" aria-label="Specimens">
    for kept in collection.kept {
      <li class.named={not kept.crystal.name.text.is_empty()}>
        <Niche name={kept.name} crystal={kept.crystal}/>
      </li>
    }
    for specimen in specimens.all {
      <li><Niche name={specimen.name} crystal={specimen.recipe}/></li>
    }
  </ul>
}

view Niche(name: Str, crystal: Recipe) {
  <button
    class="plain niche"
    aria-pressed={bench.crystal == crystal}
    on.click={bench.replace_with(crystal)}
  >
    <span class="mount"><Thumbnail crystal={crystal}/></span>
    <span class="name" dir="auto">{name}</span>
  </button>
}
