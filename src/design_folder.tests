import system { FakeDisk, FakeLog }
import ./sweeper { Sweeper }

with Fs, Disk, FileInfo, FileControl = FakeDisk.new(), Log = FakeLog.new()

test "stackups are found at any depth, apart from hidden files and .git" {
  for path in [
    "a.stackup", "x/y/b.stackup", ".old/c.stackup", "x/.#b.stackup", "x/.git/d.stackup",
    "a.stackup~", "e.stackup/f",
  ] {
    Fs.files["design/{path}"] = []
  }

  var first = Sweeper.new("design")
  expect first.advance(forever).changed.sorted() == [".old/c.stackup", "a.stackup", "x/y/b.stackup"]
}
