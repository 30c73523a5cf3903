// Sweeps the whole design folder at intervals. The first sweep finds every stackup, so that each is
// refreshed at the start. Later ones find the changes that Linux doesn't report, such as a save
// through another hard link or in a folder that couldn't be watched.
import io
import logging
import sha256
import system { FsError }
import ./design_folder

// Tables are due within 20 s of a change, which leaves time for the sweep and the refresh.
const sweep_interval = 15s

// A save can keep a file's size and time, so its contents count too. `digest` is none if they
// can't be read. A new link isn't a save, and changes neither field.
data Version { stat: io.Stat, digest: [u8; 32]? }

fn Version.differs_from(self, earlier: Version) -> Bool {
  @stat != earlier.stat or (@digest is not none and @digest != earlier.digest)
}

// This only decides what becomes of a folder that the sweep can't list.
type SweepKind =
  // Setting up the watch silently leaves out any folder that it can't read, so only the next sweep
  // can tell which those were. The folder gets a warning, and is marked as unwatched.
  | after_new_watch
  // The folder is either still watched or already marked, so it's just passed over.
  | routine

type Step =
  | retry_unwatched(folder: Text)
  | check_stackup(path: Text)
  | search(folder: Text, kind: SweepKind)

pub type Sweeper {
  top: Path,
  next_sweep: MonotonicTime,
  next_kind: SweepKind = :after_new_watch,
  steps: List<Step> = [],                // what's left of the present sweep, last step first
  versions: Map<Text, Version> = Map(),  // each stackup as it was at its last refresh
  unwatched: Set<Text> = Set(),          // folders that the watch may have had to leave out
}

// `changed` is the stackups that need a refresh. `needs_rescan` asks for the watch to be set up
// again, so that it takes in a folder that it had left out.
pub data Findings { changed: List<Text> = [], needs_rescan: Bool = false }

// The first sweep is due at once.
pub fn Sweeper.new(top: Path) -> Sweeper { Sweeper { top, next_sweep: Clock.monotonic() } }

// Call this before a refresh, and not after it, or a save in between would be taken as handled.
pub fn Sweeper.remember(edit self, path: Str) {
  match @version_of(path) catch _ { none } {
    some(version) => @versions[path] = version
    none => _ = @versions.swap_remove(path)
  }
}

// Whenever file_watch reports lost events, it has just set the watch up again.
pub fn Sweeper.note_lost_events(edit self) {
  @next_kind = :after_new_watch
  @next_sweep = Clock.monotonic()
}

// What was known below that path may have been about another folder.
pub fn Sweeper.note_unreadable_arrival(edit self, folder: Str) {
  prefix = "{folder}/"
  @versions.retain((path, _) => not path.starts_with(prefix))
  @note_unwatched(folder, :denied)
}

// A folder's new mode may open the way to one that's unwatched.
pub fn Sweeper.note_folder_mode(edit self) {
  if not @unwatched.is_empty() { @next_sweep = Clock.monotonic() }
}

fn Sweeper.note_unwatched(edit self, folder: Str, reason: FsError) {
  if @unwatched.has(folder) { return }
  @unwatched.add(folder)
  logging.warn("can't look in a folder", [("folder", "{folder}"), ("reason", "{reason}")])
}

pub fn Sweeper.time_to_wait(self) -> Duration {
  if @steps.is_empty() { @next_sweep - Clock.monotonic() } else { 0s }
}

// Does any work that's due, and stops after about this long.
pub fn Sweeper.advance(edit self, time: Duration) -> Findings {
  start = Clock.monotonic()
  if @steps.is_empty() and @next_sweep <= start { @begin_sweep() }

  var findings = Findings {}
  while Clock.monotonic() - start < time {
    step = @steps.pop() else break
    match step {
      :retry_unwatched(folder) => @retry_unwatched(folder, edit findings)
      :check_stackup(path) => @check_stackup(path, edit findings)
      :search(folder, kind) => @search(folder, kind, edit findings)
    }
  }

  findings
}

fn Sweeper.begin_sweep(edit self) {
  @next_sweep = Clock.monotonic() + sweep_interval
  @steps.push(:search("", @next_kind))
  @next_kind = :routine
  for path, _ in @versions { @steps.push(:check_stackup(path)) }
  for folder in @unwatched { @steps.push(:retry_unwatched(folder)) }
}

// Asks for a rescan once the folder's trouble is over, as it is if the folder has gone.
fn Sweeper.retry_unwatched(edit self, folder: Str, edit findings: Findings) {
  _ = design_folder.list(@top, folder) catch _ { return }
  _ = @unwatched.swap_remove(folder)

  // This leaves `next_kind` alone, since the rescan hasn't happened yet. Once it has, file_watch
  // reports it as lost events, and `note_lost_events` calls for the sweep that has to follow it.
  findings.needs_rescan = true
}

// Reports the stackup if it has changed since its last refresh, and forgets it if it's gone.
fn Sweeper.check_stackup(edit self, path: Str, edit findings: Findings) {
  // One that's out of reach, as in a closed folder, is left for a later sweep.
  found = @version_of(path) catch _ { return }
  match found {
    some(version) => if @versions.get(path) is some(earlier) and version.differs_from(earlier) {
      findings.changed.push(path)
    }
    none => _ = @versions.swap_remove(path)
  }
}

// Reports the folder's stackups that have had no refresh, and leaves its folders for later steps.
fn Sweeper.search(edit self, folder: Str, kind: SweepKind, edit findings: Findings) {
  listing = design_folder.list(@top, folder) catch e {
    if kind is :after_new_watch { @note_unwatched(folder, e.reason) }
    return
  }

  for below in reverse listing.folders { @steps.push(:search(below, kind)) }
  findings.changed.append(listing.stackups.filter(path => not @versions.has(path)))
}

fn Sweeper.version_of(self, path: Str) -> Version? {
  folder = io.Folder.open_to_read(@top)
  stat = try (folder.stat(path) catch io.Error { reason: :link, .. } { none })
  if stat.kind is :folder { return none }
  contents = folder.read(path) catch _ { return Version { stat, digest: none } }
  Version { stat, digest: sha256.sha256(contents) }
}
