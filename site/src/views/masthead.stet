// The title, and the buttons that act on the whole crystal.
import icons { Icon }
import ../bench
import ../collection
import ../sharing

pub view Masthead() {
  <header class="masthead">
    <h1>"A Cabinet of Crystals"</h1>
    <p>"Grow a crystal face by face, then fold it from paper."</p>
    <div class="tools">
      <button
        class="ghost icon"
        aria-label="Undo"
        data-tip="Undo"
        disabled={not bench.can_undo}
        on.click={bench.step_back()}
      >
        <Icon name={icons.undo_2}/>
      </button>
      <button
        class="ghost icon"
        aria-label="Redo"
        data-tip="Redo"
        disabled={not bench.can_redo}
        on.click={bench.step_forward()}
      >
        <Icon name={icons.redo_2}/>
      </button>
      keep = if collection.has_current { "Take off the shelf" } else { "Keep on the shelf" }
      <button
        class="ghost"
        aria-label={keep}
        disabled={not collection.can_keep}
        on.click={collection.set_kept(not collection.has_current)}
      >
        <Icon name={if collection.has_current { icons.bookmark_x } else { icons.bookmark_plus }}/>
        <span class="wide-only">{keep}</span>
      </button>
      <button class="ghost" aria-label="Copy link" on.click={sharing.copy_link()}>
        <Icon name={icons.link}/><span class="wide-only">"Copy link"</span>
      </button>
    </div>
  </header>
}
