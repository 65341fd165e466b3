// Keeps the player's progress in the browser. This is the only code that deals with the storage, a
// damaged save and what other tabs have stored.
import storage
import ./rules/mission { Site }
import ./rules/progress { Attempt, Progress }
import ./rules/save_text { read_whole, salvage }

const save_key = "shorelines-of-titan"

// `on.outside_change` runs when `progress` has taken in another tab's save. A frozen tab can miss
// one, which is then found during its next `record` or `visit`.
pub helper save_file(on.outside_change) {
  // This reads only a whole save. Before it saves over a damaged one, it keeps a copy of that text.
  live slot = storage.slot(save_key, Progress {}, from_text: read_whole, on.outside_change: hear())

  // The page goes by this alone. It has all this tab's steps, even those with no room to be stored.
  pub var progress = latest()

  // Returns false, and leaves the lake's steps alone, if another tab has changed them unheard.
  pub fn record(attempt: Attempt) -> Bool {
    seen = @progress.attempt_at(attempt.site).steps()
    is_recorded = change(it => it.record(attempt, seen))
    if not is_recorded { @progress = latest() }
    is_recorded
  }

  // Makes this the lake to come back to.
  pub fn visit(site: Site) { change(it => it.site = site) }

  fn hear() {
    @progress = latest()
    on.outside_change()
  }

  fn latest() -> Progress { @slot.found else salvaged() else Progress {} }

  // What can be read of the stored text, if that's damaged. After a save has failed, the slot has
  // steps that are newer than the text, and this is none.
  fn salvaged() -> Progress? {
    if not @slot.is_unreadable or @slot.has_failed { return none }
    salvage(try Storage.get(:local, save_key))
  }

  // Changes the newest save, or what can be read of it.
  fn change<R: Owned>(make_change: pure fn(edit Progress) -> R) -> R {
    @slot.read_again()
    readable = salvaged()
    answer = @slot.change(it => {
      if readable is some(newer) { it.take_in(newer) }
      make_change(edit it)
    })

    // The news of damage stays as it was until the change has really been stored.
    was_damaged = @progress.was_damaged
    @progress = latest()
    if @slot.has_failed { @progress.was_damaged = was_damaged }
    answer
  }
}
