// The notes on the coins of a pair that's owned. They show whole, or wait behind a button.
import browser
import ../rules/findings { Finding }
import ../state/hand
import ../state/sheets
import ./sheet_parts { SheetBody }

// A tall font hangs a few pixels below its last line, which is much less than another line would.
const overhang_pixels = 8

pub view DuplicateNotes(finding: Finding) {
  var fits = false

  fn watch(notes: HTMLElement) {
    ResizeObserver(_ => @fits = notes.scroll_height <= notes.client_height + overhang_pixels)
      .observe(notes)
  }

  <div class="notes">
    // The key has new notes measured, even if their box stays the same size.
    <p key={finding.detail} class="in-full" class.too-long={not @fits} on.mount={watch(element)}>
      <span>{finding.detail}</span>
    </p>
    if not @fits {
      <div class="in-brief">
        <p><span>"You own {finding.duplicates.size} of this pair."</span></p>
        <button on.click={sheets.open(:duplicates)}>"Show notes"</button>
      </div>
    }
  </div>
}

pub view DuplicatesSheet() {
  finding = hand.finding else return

  <SheetBody title="You own {finding.duplicates.size} of this pair">
    <ul class="entries">
      for coin in finding.duplicates {
        <li>
          <span><strong>"No. {coin.number}"</strong><small><bdi>{coin.note}</bdi></small></span>
        </li>
      }
    </ul>
  </SheetBody>
  <div class="pair"><button class="primary" on.click={sheets.close()}>"Done"</button></div>
}
