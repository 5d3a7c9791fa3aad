// The collection as a whole: starting another, and keeping a copy of it in a file.
import browser
import icons { Icon }
import json
import uploads
import widgets/dialog
import ../rules/collection { Collection, read_backup }
import ../state/cabinet
import ../state/hand
import ../state/sheets
import ../state/taps
import ./sheet_parts { SheetBody }

pub view NewSeries() {
  var name = ""

  <form
    class.edited={not @name.is_empty()}
    on.submit={await replace_collection(Collection(@name.trim()))}
  >
    <SheetBody title="Start a new series">
      <p>"You get an empty diagram, in place of this one. Its dies are added as you keep coins."</p>
      <label>"Name of the series" <input autocomplete="off" value={edit @name}/></label>
    </SheetBody>
    <div class="pair">
      <button type="button" on.click={sheets.close()}>"Cancel"</button>
      <button class="primary" disabled={@name.is_blank()}>"Start"</button>
    </div>
  </form>
}

pub view Backup() {
  var is_refused = false

  action restore(file: File) {
    skip if running

    text = await Files.read_text(file)
    found = read_backup(text else "")
    @is_refused = found is none
    if found is some(restored) {
      await replace_collection(restored, preface: "The backup holds {describe(restored)}. ")
    }
  }

  <SheetBody title="Back up or restore">
    <p>
      "Your collection is kept only in this browser. A backup file guards it, or carries it to another device."
    </p>
    // The untouched sample mustn't pass for a backup of a collection that couldn't be read.
    if cabinet.has_failed_to_save or not cabinet.is_unreadable {
      <button on.click={Files.download(File([json.encode(cabinet.owned)], "die-links.json"))}>
        <Icon name={icons.download}/>"Save a backup"
      </button>
    }
    <uploads.FileButton multiple={false} on.files={for file in value { restore(file) }}>
      <Icon name={icons.upload}/>"Restore a backup"
    </uploads.FileButton>
    if @is_refused {
      <p class="problem" role="alert">"That isn't a sound backup, so nothing was changed."</p>
    }
    <UnreadCollections/>
  </SheetBody>
  <div class="pair"><button class="primary" on.click={sheets.close()}>"Done"</button></div>
}

view UnreadCollections() {
  var texts = cabinet.find_unread_texts()

  if @texts.is_empty() { return }

  <p>
    "What this page couldn't read is still here. As a file, it may be mended and then restored."
  </p>
  for at, text in @texts key at {
    <button on.click={Files.download(File([text], "die-links-unreadable-{at + 1}.json"))}>
      <Icon name={icons.download}/>"Save unread copy {at + 1}"
    </button>
  }
}

fn describe(contents: Collection) -> Text {
  "{contents.series}, with {contents.coins.size.with_noun("coin", "coins")}"
}

fn replace_collection(take other: Collection, preface: Str = "") {
  asked_about = copy cabinet.owned
  taps.settle()
  is_sure = await dialog.confirm(
    "Replace your collection?",
    detail: "{preface}{describe(asked_about)}, will be gone unless you have a backup.",
    accept: "Replace it",
    decline: "Leave it",
    is_destructive: true,
  )
  taps.settle()
  if not is_sure { return }
  if not cabinet.make(:replace(other), asked_about: asked_about) { return }
  hand.dismiss()
  sheets.close()
}
