// The event loop, which refreshes each stackup's table soon after that stackup is saved.
import file_watch
import logging
import system
import tasks
import unix
import ./design_folder

// One save is several events, such as a rename, a write and a close. This lets them all arrive.
const settle_time = 100ms

// How long to wait after the disk has refused a read or a write.
const retry_time = 15s

pub data FolderGone {}

FolderGone is Shown {
  fn text(self) -> LogLine { "the design folder was moved or removed" }
}

// `due` says when to refresh each stackup that's waiting for it.
type Watcher { top: Path, due: Map<Text, MonotonicTime> = Map() }

// Runs until the task is canceled, or the folder can't be watched any longer.
pub fn run(top: Path) {
  // The watch begins before the first listing, so that no save can fall between the two.
  var watch = file_watch.watch_tree(top, [design_folder.ignored_folder])
  var watcher = Watcher { top }
  watcher.schedule_all()
  logging.info("watching", [("folder", "{top.display()}")])

  while not tasks.is_canceled() {
    changes = tasks.limit_waits(watcher.time_to_wait(), () => watch.next()) else []
    for change in changes { watcher.note(change) }
    watcher.refresh_due()
  }
}

// This is never 0, since a wait of no time wouldn't collect any changes.
fn Watcher.time_to_wait(self) -> Duration {
  soonest = @due.values().min() else return forever
  max(soonest - Clock.monotonic(), 1ms)
}

fn Watcher.note(edit self, change: unix.Change) {
  path = system.decode_file_name(change.name)
  match change.kind {
    // A swap of two names ends with `moved_away`, though the file is still there.
    :created | :written | :closed_after_write | :metadata_changed | :moved_here
      | :moved_away => if not change.is_folder and design_folder.is_stackup(path) {
        @schedule(path)
      }
    :removed => {}
    :unreadable => design_folder.log_unreadable(path, :denied)
    :events_lost => @schedule_all()
    :watch_ended => fail FolderGone {}
  }
}

fn Watcher.schedule_all(edit self) {
  for path in design_folder.find_stackups(@top) { @schedule(path) }
}

// A later change never puts a refresh off, or a file that's saved constantly would never get one.
fn Watcher.schedule(edit self, path: Str) {
  settled = Clock.monotonic() + settle_time
  edit due = @due.get_or_insert(path, settled)
  due = min(due, settled)
}

fn Watcher.refresh_due(edit self) {
  now = Clock.monotonic()
  ready: List<Text> = @due.keys().filter(path => @due[path] <= now)
  for path in ready {
    match design_folder.refresh(@top, path) {
      :finished => _ = @due.swap_remove(path)
      :try_again => @due[path] = Clock.monotonic() + retry_time
    }
  }
}
