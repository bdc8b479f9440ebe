// Warns of saved lots that couldn't be read. It's on every screen, and on the printed report.
import locale
import ../rules/recovery { name_in }

pub view SetAside(pieces: [Text]) {
  live names = pieces.map(piece => name_in(piece) else "some data with no name")

  <div class="alert warning" role="alert">
    <p>"Saved in this browser but unreadable, and so set aside: {locale.list(@names)}."</p>
  </div>
}
