import file_details
import system { FakeDisk }

with Fs, Disk, FileInfo, FileControl = FakeDisk.new()

const small = Geometry { pages: 7, region_pages: 2 }

// The name leads to a file that isn't there yet, in another drive's folder.
fn link_to_a_drive(name: Path, folder: Path) {
  io.make_folders(folder)
  file_details.make_symlink("{folder}/store", name)
}

test "a replacement that's tried again after a full disk still goes where its link leads" {
  create("a", "b", small)
  io.remove("b")
  link_to_a_drive("b", "two")
  Disk.free_bytes = 20_000
  expect replace_drive(["a", "b"]) fails io.Error { reason: :full, .. }

  Disk.free_bytes = 1_000_000
  replace_drive(["a", "b"])
  expect header_at("two/store") is not none
}

test "a store that couldn't be made leaves its links, and nothing behind them" {
  link_to_a_drive("a", "one")
  link_to_a_drive("b", "two")
  Disk.free_bytes = each(20_000, 60_000)  // The first drive or the second doesn't fit.
  expect create("a", "b", small) fails io.Error { reason: :full, .. }
  expect not io.exists("one/store") and not io.exists("two/store")

  Disk.free_bytes = 1_000_000
  create("a", "b", small)
  expect header_at("one/store") is not none and header_at("two/store") is not none
}

test "anything but an ordinary file is refused, and nothing is changed" {
  create("a", "b", small)
  io.make_folders("shelf")
  Fs.files["/dev/spare"] = []
  odd: Path = each("/dev/spare", "/dev/null", "shelf")
  file_details.make_symlink(odd, "link")
  named: Path = each(odd, "link")
  other: Path = each("a", "new")
  paths = each([named, other], [other, named])

  was = Fs.changes_tried
  expect create(paths[0], paths[1], small) fails io.Error { reason: :not_file, .. }
  expect replace_drive(paths) fails io.Error { reason: :not_file, .. }
  expect Fs.changes_tried == was
}
