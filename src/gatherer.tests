import system { FakeDisk }
import ./disks { frame }

with Fs, Disk, FileInfo, FileControl = FakeDisk.new()

test "a frame that has changed since it was found is never written" {
  path: Path = "disk"
  io.save(path, frame(0, 0) + each([], disks.blank, frame(2, 600), frame(1, 300, file_id: 2)))
  found = [Fragment { piece: Piece { file_id: 0xaaaa_0001, shift: 0 }, first: 0, end: 2 }]
  var written = List<u8>()
  expect plan(io.open(path), found, none) fails io.Error { reason: :changed, .. }
  expect write_frames(io.open(path), found, bytes => written.extend(bytes)) fails io.Error {
    reason: :changed,
    ..,
  }

  expect frame(0, 0).starts_with(written)
}
