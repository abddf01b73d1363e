// A test file that draws screens says `with screens`, so that `s` has a disk to save on.
import system { FakeDisk }
import unix { FakeProcess }

with Fs, Disk, FileInfo, FileControl = FakeDisk.new(), Process = FakeProcess.new()
