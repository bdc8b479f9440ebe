// Warns of saved lots that couldn't be read. It's on every screen, and on the printed report.
import browser
import locale
import widgets/dialog
import ../rules/recovery { name_in }
import ../saved

action discard(pieces: List<Text>) {
  skip if running

  detail = "It will be gone for good. Your other lots stay."
  if await dialog.confirm(
    "Discard what can't be read?",
    detail,
    accept: "Discard",
    is_destructive: true,
  ) {
    saved.discard(pieces)
  }
}

pub view SetAside(pieces: [Text]) {
  live names = pieces.map(piece => name_in(piece) else "some data with no name")

  if pieces.is_empty() { return }
  <div class="alert warning heading" role="alert">
    <p>"Saved in this browser but unreadable, and so set aside: {locale.list(@names)}."</p>
    <div class="row screen-only">
      <button on.click={Files.download(File([pieces.join("\n")], "unreadable lots.txt"))}>
        "Download a copy"
      </button>
      <button on.click={discard(pieces)}>"Discard it"</button>
    </div>
  </div>
}
