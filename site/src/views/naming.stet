// The dialog for naming the crystal.
import widgets/dialog
import ../bench
import ../crystal/name { Name, most_characters }

pub view NameDialog(on.close) {
  var typed = bench.crystal.name.text
  var problem = ""

  fn save() {
    given = Name.read(@typed) else {
      @problem = "A name can have {most_characters} characters, and this has {name.length(@typed)}."
      return
    }

    bench.change(it => it.name = given)
    on.close()
  }

  <dialog.Dialog class="naming" aria-label="Name the crystal" on.close={on.close()}>
    <h2 class="step">"What's it called?"</h2>
    <form on.submit={save()} on.input={@problem = ""}>
      <input aria-label="Name" dir="auto" autocomplete="off" autofocus value={edit @typed}/>
      <p class="hint">"Up to {most_characters} characters. Leave it blank for the usual title."</p>
      <p class="danger" role="alert">{@problem}</p>
      <footer>
        <button type="button" class="ghost" on.click={on.close()}>"Cancel"</button>
        <button class="primary">"Save"</button>
      </footer>
    </form>
  </dialog.Dialog>
}
