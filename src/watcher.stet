// The event loop, which refreshes each stackup's tables soon after that stackup is saved.
import file_details
import file_watch
import io
import logging
import system
import tasks
import unix
import ./design_folder
import ./refresh
import ./sweeper { Sweeper }

// One save is several events, such as a rename, a write and a close. This lets them all arrive.
const settle_time = 100ms

// How long to wait after the disk has refused a read or a write.
const retry_time = 15s

// The longest that the program goes without checking that the design folder is still in its place.
const check_interval = 1s

// A sweep stops this often, so that a large folder doesn't hold up a save.
const sweep_slice = 10ms

pub data FolderGone {}

FolderGone is Shown {
  fn text(self) -> LogLine { "the design folder was moved or removed" }
}

// The library gives one reason for all of these limits.
pub data LimitReached {}

LimitReached is Shown {
  fn text(self) -> LogLine {
    "can't watch the design folder, since a system limit was reached: most likely fs.inotify.max_user_watches, or else fs.inotify.max_user_instances, ulimit -n or fs.file-max"
  }
}

// `watched` is the folder that `top` led to at the start. `due` says when to refresh each stackup
// that's waiting for it.
type Watcher {
  top: Path,
  watched: unix.Metadata,
  sweeper: Sweeper,
  due: Map<Text, MonotonicTime> = Map(),
}

// Runs until the task is canceled, or the folder can't be watched any longer.
pub fn run(top: Path) {
  watch_folder(top) catch io.Error { reason: :too_many, .. } { fail LimitReached {} }
}

fn watch_folder(top: Path) {
  watched = file_details.metadata(top, follow: true) else fail io.error(top, :missing)

  // The watch begins before the first listing, so that no save can fall between the two.
  var watch = file_watch.watch_tree(top, [design_folder.ignored_folder])
  var watcher = Watcher { top, watched, sweeper: Sweeper.new(top) }
  watcher.sweep(edit watch, forever)
  logging.info("watching", [("folder", "{top.display()}")])

  while not tasks.is_canceled() {
    changes = tasks.limit_waits(watcher.time_to_wait(), () => watch.next()) else []
    if watcher.has_lost_folder() { fail FolderGone {} }
    for change in changes { watcher.note(change) }
    watcher.sweep(edit watch, sweep_slice)
    watcher.refresh_due()
  }
}

// This is never 0, since a wait of no time wouldn't collect any changes.
fn Watcher.time_to_wait(self) -> Duration {
  until_refresh = @due.values().min().map(soonest => soonest - Clock.monotonic()) else forever
  max(min(min(until_refresh, @sweeper.time_to_wait()), check_interval), 1ms)
}

// The watch stays on the old folder, and says nothing, if a folder above it is moved or a link on
// the way is repointed. Nor does it always report the removal of a folder that a process is in.
fn Watcher.has_lost_folder(self) -> Bool {
  // A disk that doesn't answer may come back, and a refresh logs its failures meanwhile.
  found = file_details.metadata(@top, follow: true) catch _ { return false }
  now = found else return true

  // Some file systems give every folder 0 links.
  is_removed = now.links == 0 and @watched.links > 0
  is_removed or (now.device, now.inode) != (@watched.device, @watched.inode)
}

fn Watcher.note(edit self, change: unix.Change) {
  path = system.decode_file_name(change.name)
  match change.kind {
    :metadata_changed if change.is_folder => @sweeper.note_folder_mode()

    // A swap of two names ends with `moved_away`, though the file is still there.
    :created | :written | :closed_after_write | :metadata_changed | :moved_here
      | :moved_away => if not change.is_folder and design_folder.is_stackup(path) {
        @schedule(path)
      }
    :removed => {}
    :unreadable => @sweeper.note_unreadable_arrival(path)
    :events_lost => @sweeper.note_lost_events()
    :watch_ended => fail FolderGone {}
  }
}

fn Watcher.sweep(edit self, edit watch: file_watch.TreeWatch, time: Duration) {
  findings = @sweeper.advance(time)
  if findings.needs_rescan { watch.rescan() }
  for path in findings.changed {
    // One that's waiting for a retry keeps its turn.
    if not @due.has(path) { @schedule(path) }
  }
}

// A later change never puts a refresh off, or a file that's saved constantly would never get one.
fn Watcher.schedule(edit self, path: Str) {
  settled = Clock.monotonic() + settle_time
  edit due = @due.get_or_insert(path, settled)
  due = min(due, settled)
}

fn Watcher.refresh_due(edit self) {
  now = Clock.monotonic()
  ready: List<Text> = @due.keys().filter(path => @due[path] <= now)
  for path in ready {
    @sweeper.remember(path)
    match refresh.run(@top, path) {
      :finished => _ = @due.swap_remove(path)
      :try_again => @due[path] = Clock.monotonic() + retry_time
    }
  }
}
