// Finds the changes that Linux doesn't report, such as a save through another hard link, by
// sweeping the design folder at intervals.
import io
import sha256

// Tables are due within 20 s of a change, which leaves time for the sweep and the refresh.
const sweep_interval = 15s

// A save can keep a file's size and time, so its contents count too. `digest` is none if they
// can't be read. A new link isn't a save, and changes neither field.
data Version { stat: io.Stat, digest: [u8; 32]? }

fn Version.differs_from(self, earlier: Version) -> Bool {
  @stat != earlier.stat or (@digest is not none and @digest != earlier.digest)
}

// `versions` has each stackup as it was at its last refresh, and `unchecked` has those that the
// present sweep has yet to look at.
pub type Sweeper {
  top: Path,
  next_sweep: MonotonicTime,
  versions: Map<Text, Version> = Map(),
  unchecked: List<Text> = [],
}

pub fn Sweeper.new(top: Path) -> Sweeper { Sweeper { top, next_sweep: Clock.monotonic() } }

// Call this before a refresh, and not after it, or a save in between would be taken as handled.
pub fn Sweeper.remember(edit self, path: Str) {
  if (@version_of(path) catch _ { none }) is some(version) { @versions[path] = version }
}

pub fn Sweeper.time_to_wait(self) -> Duration {
  if @unchecked.is_empty() { @next_sweep - Clock.monotonic() } else { 0s }
}

// Does any work that's due, for about this long at most. Returns the stackups that have changed.
pub fn Sweeper.advance(edit self, time: Duration) -> List<Text> {
  start = Clock.monotonic()
  if @unchecked.is_empty() and @next_sweep <= start {
    @next_sweep = start + sweep_interval
    @unchecked = @versions.keys()
  }

  var changed = List<Text>()
  while Clock.monotonic() - start < time {
    path = @unchecked.pop() else break
    if @check(path) { changed.push(path) }
  }

  changed
}

// Returns whether the stackup has changed since its last refresh, and forgets it if it's gone.
fn Sweeper.check(edit self, path: Str) -> Bool {
  // One that's out of reach, as in a closed folder, is left for a later sweep.
  found = @version_of(path) catch _ { return false }
  version = found else {
    _ = @versions.swap_remove(path)
    return false
  }

  @versions.get(path) is some(earlier) and version.differs_from(earlier)
}

fn Sweeper.version_of(self, path: Str) -> Version? {
  folder = io.Folder.open_to_read(@top)
  stat = try (folder.stat(path) catch io.Error { reason: :link, .. } { none })
  if stat.kind is :folder { return none }
  contents = folder.read(path) catch _ { return Version { stat, digest: none } }
  Version { stat, digest: sha256.sha256(contents) }
}
