// The saved collection, and the history of its changes.
import router
import storage
import extra/undo { History }
import widgets/toasts
import ../rules/changes { Change, apply_as_seen }
import ../rules/collection { Collection, Refusal }
import ../rules/ladders { arrange }
import ../rules/sample { sample_collection }
import ./hand
import ./sheets
import ./taps

data Version { contents: Collection, made_by: Text }

live saved = storage.slot(
  "collection",
  sample_collection(),
  area: :unsent,
  shows_notice: false,
  on.outside_change: catch_up(),
)

var history = History<Version>.new(max_steps: 100)
var last_change = ""

// What this tab was showing, for comparison when another tab saves.
var last_seen = @saved.value

pub live owned = @saved.value
pub live arranged = arrange(@owned)
pub live is_unreadable = @saved.is_unreadable
pub live has_failed_to_save = @saved.has_failed
pub live can_undo = @history.can_undo()
pub live can_redo = @history.can_redo()

// The slot leaves a text that it can't read in place until the next save, and then sets it aside.
pub fn find_unread_texts() -> List<Text> {
  var keys = Storage.keys(:unsent).filter(key => key.starts_with("collection.unread"))
  if @is_unreadable { keys.push("collection") }
  keys.filter_map(key => Storage.get(:unsent, key))
}

task guard_unsaved_changes {
  run while @has_failed_to_save

  await router.ask_before_leaving("Leave, and lose the changes that couldn't be saved?")
}

// Returns false if the change is refused. Pass `asked_about` if the change has waited for an answer
// about that collection.
pub fn make(change: Change, asked_about: Collection? = none) -> Bool {
  seen = copy (asked_about else @owned)
  @saved.read_again()
  before = current_version()
  summary = @saved.change(it => apply_as_seen(edit it, seen, change)) catch refusal {
    toasts.show(explain(refusal), kind: :error)
    return false
  }

  if @owned == before.contents { return true }
  @last_seen = @owned
  @history.record(before)
  @last_change = summary
  announce(summary, :undo)
  true
}

// The page doesn't offer a change that's refused for any other reason, unless it's out of date.
table explain(refusal: Refusal) -> Str {
  :no_coin_number => "No number is left for another coin."
  :no_die_number  => "No number is left for a new die."
  else            => "That can't be done, since the collection has changed."
}

pub table Direction | label: Str {
  undo              | "Undo"
  redo              | "Redo"
}

pub fn step(direction: Direction) {
  taps.settle()
  @saved.read_again()
  var version = current_version()
  has_moved = if direction == :undo {
    @history.undo(edit version)
  } else {
    @history.redo(edit version)
  }

  if not has_moved { return }

  // After a failed save this tab is behind the others, and `set` would erase what they've saved.
  @saved.change(it => it = copy version.contents)
  @last_seen = @owned
  match direction {
    :undo => announce("Undone: {@last_change}", :redo)
    :redo => announce(version.made_by, :undo)
  }

  @last_change = version.made_by
}

fn current_version() -> Version { Version { contents: @owned, made_by: @last_change } }

// Only the latest notice shows, so its button always acts on the change that it names.
action announce(summary: Text, offered: Direction) {
  restart if running

  notice = if @has_failed_to_save { "That change couldn't be saved." } else { summary }
  if await toasts.show_with_button(notice, offered.label) { step(offered) }
}

pub fn hide_notice() { announce.stop() }

// Everything that another tab's save does to this one starts here. It runs as soon as this tab
// hears of the save, or else from `read_again`, just before this tab's own next change.
fn catch_up() {
  // Undo would otherwise erase what another tab has saved.
  @history.clear()
  hide_notice()

  // The trial goes first, since the sheet of a duplicate's notes depends on it.
  hand.catch_up(@last_seen)
  sheets.catch_up(@last_seen)
  @last_seen = @owned
}
