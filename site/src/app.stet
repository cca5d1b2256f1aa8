import ./views/gem { Sheen }
import ./views/shelf { Shelf }
import ./views/stage { Stage }

view Page() {
  <div class="cabinet dark">
    <header class="masthead">
      <h1>"A Cabinet of Crystals"</h1>
      <p>"Grow a crystal face by face, then fold it from paper."</p>
    </header>
    <Sheen/>
    <Shelf/>
    <main class="bench">
      <Stage/>
    </main>
  </div>
}
