import ./saved
import ./views/potato { Potato }
import ./views/shed_screen { ShedScreen }

view Page() {
  <header id="top" class="screen-only">
    <a class="name" href="/"><Potato finding={:sound}/>"One More Potato"</a>
  </header>
  <main>
    if saved.is_unreadable {
      <p class="alert warning" role="alert">
        "The lots that were saved in this browser couldn't be read."
      </p>
    }
    <ShedScreen/>
  </main>
}
