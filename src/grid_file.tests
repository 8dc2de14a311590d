import system { FakeDisk }
import ./samples { named, review_of, row }

with Fs, Disk, FileInfo, FileControl = FakeDisk.new()

test "an export replaces an empty file or another grid" {
  Fs.files["wing.su2"] = copy each("", "NDIME= 3\n").bytes
  export("wing.su2", review_of(named(row(1))))
  expect Fs.files["wing.su2"].starts_with("NDIME= 2\nNELEM= 64\n")
}

test "a file that only begins like a grid is left alone" {
  contents = copy each("N", "NDIME", "NACA 0012\n1 0\n", "NDIME: see my notes").bytes
  Fs.files["wing.su2"] = contents
  expect export("wing.su2", review_of(named(row(1)))) fails Refusal.not_a_grid(_)
  expect Fs.files["wing.su2"] == contents
}

test "a file that can't be looked at is left alone" {
  Fs.files["wing.su2"] = copy "notes".bytes
  Disk.open.answer_next(:failed(:denied))
  expect export("wing.su2", review_of(named(row(1)))) fails io.Error { reason: :denied, .. }
  expect Fs.files["wing.su2"] == copy "notes".bytes
}
