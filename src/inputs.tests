import system { FakeDisk }

with Fs, Disk, FileInfo, FileControl = FakeDisk.new()

const path: Path = "log"

test "a file that ended early has changed, even if it has grown back since" {
  io.save(path, "first")
  var input = Input.of(io.open(path))
  Disk.read_at_yielding.answer_next(:ok(0))
  io.open_to_write(path).add(" and second")
  expect input.fill(1) fails io.Error { reason: :changed, .. }
}

test "an unchanged file may end before its stated size, as those in /sys do" {
  io.save(path, "first")
  var input = Input.of(io.open(path))
  Disk.read_at_yielding.answer_next(:ok(0))
  expect input.fill(1) == 0
}

test "a failed read isn't called a change" {
  io.save(path, "first")
  var input = Input.of(io.open(path))
  reason = each<system.FsError>(:busy, :other)
  Disk.read_at_yielding.answer_next(:failed(reason))
  expect input.fill(1) fails io.error(path, reason)
}
