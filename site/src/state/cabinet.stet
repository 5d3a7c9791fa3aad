// The saved collection, and the history of its changes.
import router
import storage
import extra/undo { History }
import widgets/toasts
import ../rules/changes { Change, apply }
import ../rules/collection { Collection }
import ../rules/ladders { arrange }
import ../rules/sample { sample_collection }
import ./taps

data Version { contents: Collection, made_by: Text }

live saved = storage.slot(
  "collection",
  sample_collection(),
  area: :unsent,
  shows_notice: false,
  on.outside_change: forget_history(),
)

var history = History<Version>.new(max_steps: 100)
var last_change = ""

pub live owned = @saved.value
pub live arranged = arrange(@owned)
pub live is_unreadable = @saved.is_unreadable
pub live has_failed_to_save = @saved.has_failed
pub live can_undo = @history.can_undo()
pub live can_redo = @history.can_redo()

task guard_unsaved_changes {
  run while @has_failed_to_save

  await router.ask_before_leaving("Leave, and lose the changes that couldn't be saved?")
}

pub fn make(change: Change) {
  @saved.read_again()
  before = current_version()
  summary = @saved.change(it => apply(edit it, change)) catch _ {
    toasts.show("That can't be done, since the collection has changed.", kind: :error)
    return
  }

  if @owned == before.contents { return }
  @history.record(before)
  @last_change = summary
  announce(summary, :undo)
}

pub table Direction | label: Str {
  undo              | "Undo"
  redo              | "Redo"
}

pub fn step(direction: Direction) {
  taps.settle()
  @saved.read_again()
  var version = current_version()
  has_moved = if direction == :undo {
    @history.undo(edit version)
  } else {
    @history.redo(edit version)
  }

  if not has_moved { return }

  // After a failed save this tab is behind the others, and `set` would erase what they've saved.
  @saved.change(it => it = copy version.contents)
  match direction {
    :undo => announce("Undone: {@last_change}", :redo)
    :redo => announce(version.made_by, :undo)
  }

  @last_change = version.made_by
}

fn current_version() -> Version { Version { contents: @owned, made_by: @last_change } }

// Only the latest notice shows, so its button always acts on the change that it names.
action announce(summary: Text, offered: Direction) {
  restart if running

  notice = if @has_failed_to_save { "That change couldn't be saved." } else { summary }
  if await toasts.show_with_button(notice, offered.label) { step(offered) }
}

pub fn hide_notice() { announce.stop() }

// Undo would otherwise erase what another tab has saved.
fn forget_history() {
  @history.clear()
  hide_notice()
}
