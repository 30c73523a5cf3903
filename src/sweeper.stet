// Finds the changes that Linux doesn't report, such as a save through another hard link or in a
// folder that couldn't be watched, by sweeping the design folder at intervals.
import io
import logging
import sha256
import system { FsError }
import ./design_folder

// Tables are due within 20 s of a change, which leaves time for the sweep and the refresh.
const sweep_interval = 15s

// A save can keep a file's size and time, so its contents count too. `digest` is none if they
// can't be read. A new link isn't a save, and changes neither field.
data Version { stat: io.Stat, digest: [u8; 32]? }

fn Version.differs_from(self, earlier: Version) -> Bool {
  @stat != earlier.stat or (@digest is not none and @digest != earlier.digest)
}

type Step = retry_unwatched(folder: Text) | check_stackup(path: Text) | search(folder: Text)

pub type Sweeper {
  top: Path,
  next_sweep: MonotonicTime,
  steps: List<Step> = [],                // what's left of the present sweep, last step first
  versions: Map<Text, Version> = Map(),  // each stackup as it was at its last refresh
  unwatched: Set<Text> = Set(),          // folders that the watch may have had to leave out
  has_new_watch: Bool = true,            // the watch was set up since the last sweep began
  follows_new_watch: Bool = false,       // the present sweep is the first since it was
}

pub data Findings { changed: List<Text> = [], needs_rescan: Bool = false }

// The first sweep is due at once, and finds every stackup.
pub fn Sweeper.new(top: Path) -> Sweeper { Sweeper { top, next_sweep: Clock.monotonic() } }

// Call this before a refresh, and not after it, or a save in between would be taken as handled.
pub fn Sweeper.remember(edit self, path: Str) {
  match @version_of(path) catch _ { none } {
    some(version) => @versions[path] = version
    none => _ = @versions.swap_remove(path)
  }
}

pub fn Sweeper.note_lost_events(edit self) {
  @has_new_watch = true
  @next_sweep = Clock.monotonic()
}

// What was known below that path may have been about another folder.
pub fn Sweeper.note_unreadable_arrival(edit self, folder: Str) {
  prefix = "{folder}/"
  @versions.retain((path, _) => not path.starts_with(prefix))
  @note_unwatched(folder, :denied)
}

// A folder's new mode may open the way to one that's unwatched.
pub fn Sweeper.note_folder_mode(edit self) {
  if not @unwatched.is_empty() { @next_sweep = Clock.monotonic() }
}

fn Sweeper.note_unwatched(edit self, folder: Str, reason: FsError) {
  if @unwatched.has(folder) { return }
  @unwatched.add(folder)
  logging.warn("can't look in a folder", [("folder", "{folder}"), ("reason", "{reason}")])
}

pub fn Sweeper.time_to_wait(self) -> Duration {
  if @steps.is_empty() { @next_sweep - Clock.monotonic() } else { 0s }
}

// Does any work that's due, and stops after about this long.
pub fn Sweeper.advance(edit self, time: Duration) -> Findings {
  start = Clock.monotonic()
  if @steps.is_empty() and @next_sweep <= start { @begin_sweep() }

  var findings = Findings {}
  while Clock.monotonic() - start < time {
    step = @steps.pop() else break
    match step {
      :retry_unwatched(folder) => if @retry_unwatched(folder) { findings.needs_rescan = true }
      :check_stackup(path) => if @check_stackup(path) { findings.changed.push(path) }
      :search(folder) => findings.changed.append(@search(folder))
    }
  }

  findings
}

fn Sweeper.begin_sweep(edit self) {
  @next_sweep = Clock.monotonic() + sweep_interval
  @follows_new_watch = replace(edit @has_new_watch, false)
  @steps.push(:search(""))
  for path, _ in @versions { @steps.push(:check_stackup(path)) }
  for folder in @unwatched { @steps.push(:retry_unwatched(folder)) }
}

// Returns whether the folder's trouble is over, as it is if the folder has gone.
fn Sweeper.retry_unwatched(edit self, folder: Str) -> Bool {
  _ = design_folder.list(@top, folder) catch _ { return false }
  @unwatched.swap_remove(folder)
}

// Returns whether the stackup has changed since its last refresh, and forgets it if it's gone.
fn Sweeper.check_stackup(edit self, path: Str) -> Bool {
  // One that's out of reach, as in a closed folder, is left for a later sweep.
  found = @version_of(path) catch _ { return false }
  version = found else {
    _ = @versions.swap_remove(path)
    return false
  }

  @versions.get(path) is some(earlier) and version.differs_from(earlier)
}

// Returns the folder's stackups that have had no refresh, and leaves its folders for later steps.
fn Sweeper.search(edit self, folder: Str) -> List<Text> {
  listing = design_folder.list(@top, folder) catch e {
    // A new watch silently leaves out what it can't read. A folder that fails later is still
    // watched, and needs no more than the next sweep.
    if @follows_new_watch { @note_unwatched(folder, e.reason) }
    return []
  }

  for below in reverse listing.folders { @steps.push(:search(below)) }
  listing.stackups.filter(path => not @versions.has(path))
}

fn Sweeper.version_of(self, path: Str) -> Version? {
  folder = io.Folder.open_to_read(@top)
  stat = try (folder.stat(path) catch io.Error { reason: :link, .. } { none })
  if stat.kind is :folder { return none }
  contents = folder.read(path) catch _ { return Version { stat, digest: none } }
  Version { stat, digest: sha256.sha256(contents) }
}
