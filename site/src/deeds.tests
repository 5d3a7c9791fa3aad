// One change of each kind, made through the page, for the tests that go through them all.
import test_tabs { BrowserTab, css }
import ./helpers { add_die, begin_merge, open_die, press }

// In this order, each has something to act on.
pub type Deed =
  | keep
  | rename
  | merge
  | unmerge
  | write_note
  | correct
  | remove_coin
  | remove_die
  | start_series

// Takes every step but the last, and returns the button for that.
pub fn prepare(tab: BrowserTab, deed: Deed) -> Text {
  match deed {
    :keep => {
      add_die(tab, "front", "Squint")
      press(tab, ["Back: Low moon"])
      "Keep coin"
    }
    :rename => {
      open_die(tab, "Front", "Squint")
      press(tab, ["Rename"])
      tab.type("Name", "Wink")
      "Save"
    }
    :merge => {
      begin_merge(tab, "Front", "Wink", "Ring nose")
      "Merge dies"
    }
    :unmerge => {
      press(tab, ["Edit Ring nose"])
      "Undo merge of Wink"
    }
    :write_note => {
      press(tab, ["Dismiss", "My coins", "Edit coin 13"])
      tab.type("Note", "Holed")
      "Save"
    }
    :correct => {
      press(tab, ["Edit coin 13", "Change back", css("[role=option] strong", text: "Rim crack")])
      "Save"
    }
    :remove_coin => {
      press(tab, ["Edit coin 13", "Remove this coin"])
      "Remove it"
    }
    :remove_die => {
      press(tab, ["Done"])
      open_die(tab, "Front", "Wink")
      "Remove this die"
    }
    :start_series => {
      press(tab, ["More", "Start a new series"])
      tab.type("Name of the series", "Short cross")
      press(tab, ["Start"])
      "Replace it"
    }
  }
}

pub fn carry_out(tab: BrowserTab, deed: Deed) { press(tab, [prepare(tab, deed)]) }
