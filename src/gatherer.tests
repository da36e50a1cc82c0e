import system { FakeDisk }
import ./disks
import ./samples { forged_frame }

with Fs, Disk, FileInfo, FileControl = FakeDisk.new()

test "a frame that has changed since it was found is never written" {
  path: Path = "disk"
  changed = each([], disks.blank, forged_frame(2, 600), forged_frame(1, 300, file_id: 2))
  io.save(path, forged_frame(0, 0) + changed)
  found = [Fragment { piece: Piece { file_id: 0xaaaa_0001, shift: 0 }, first: 0, end: 2 }]
  var written = List<u8>()
  expect plan(io.open(path), found, none) fails io.Error { reason: :changed, .. }
  expect write_frames(io.open(path), found, bytes => written.extend(bytes)) fails io.Error {
    reason: :changed,
    ..,
  }

  expect forged_frame(0, 0).starts_with(written)
}
