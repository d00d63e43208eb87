import system { FakeDisk }
import ./geometry { Geometry }
import ./lineage { Lineage }

with Fs, Disk, FileInfo, FileControl = FakeDisk.new()

fn new_header() -> Header {
  Header { store: 9, geometry: Geometry { pages: 4, region_pages: 2 }, lineage: Lineage.first(1) }
}

fn marked_header() -> Header { Header { ..new_header(), marks: Set.of([1]) } }

fn version(generation: u64) -> Page {
  Page { number: 3, generation, contents: List.filled(4000, u8(generation)) }
}

fn reopen() -> Drive {
  var drive = Drive.load(io.open_to_write("a", create: false)) else panic("the header is lost")
  drive.recover()
  drive
}

fn marked_drive() -> Drive {
  create("a", new_header())
  var drive = reopen()
  drive.save(marked_header())
  drive
}

fn flip(at: Int) {
  edit bytes = Fs.files.get("a") else panic("there's no drive")
  bytes[at] ^= 1
}

test "a new drive has empty pages, and keeps what's written" {
  marked_drive().write(version(1))
  drive = reopen()
  expect drive.header == marked_header()
  expect drive.read(2).page() == Page { number: 2, generation: 0, contents: [] }
  expect drive.read(3).page() == version(1)
}

test "creating never replaces a drive or anyone else's file" {
  create("a", new_header())
  io.save("notes", "call the pharmacy")
  expect create(each("a", "notes"), new_header()) fails io.Error { reason: :exists, .. }
  expect io.read_text("notes") == "call the pharmacy"
}

test "creating can be run again after a power cut" {
  Disk.power_loss_after = each(0..13)
  create("a", new_header()) catch _ {}
  Disk.restart(each(0..6))
  Disk.power_loss_after = -1
  create("a", new_header()) catch io.Error { reason: :exists, .. } {}
  expect reopen().read(3) is :good(_, _)
}

test "creating can be run again after its label was cut short" {
  io.save("a", unfinished_label[..each(0, 10)])
  expect create("a", new_header()) succeeds
}

test "creating can be run again after the disk has filled up" {
  Disk.free_bytes = each(0, 10, 5000, 20_000)
  expect create("a", new_header()) fails io.Error { reason: :full, .. }
  expect not io.exists("a")
  Disk.free_bytes = 1_000_000
  expect create("a", new_header()) succeeds
}

test "a power cut leaves the old page or the new one, even with no other drive" {
  Disk.garbles_torn_writes = true
  var drive = marked_drive()
  drive.write(version(1))
  Disk.power_loss_after = each(0..5)
  is_saved = {
    drive.write(version(2))
    true
  } catch _ {
    false
  }

  Disk.restart(each(0..10))
  found = copy reopen().read(3).page()
  expect found == version(2) or (found == version(1) and not is_saved)
}

test "a power cut leaves the old header or the new one, even if a copy was damaged" {
  Disk.garbles_torn_writes = true
  create("a", new_header())
  flip(each(0, 1) * block_size + 100)
  io.sync("a")
  Disk.power_loss_after = each(0..9)
  is_saved = {
    var drive = reopen()
    drive.save(marked_header())
    true
  } catch _ {
    false
  }

  Disk.restart(each(0..10))
  found = copy reopen().header
  expect found == marked_header() or (found == new_header() and not is_saved)
}

test "damage to one copy of the header doesn't bring back an earlier header" {
  _ = marked_drive()
  flip(each(0, 1) * block_size + 100)
  expect reopen().header == marked_header()
}

test "a page that was seen after a failed sync survives a power cut" {
  var drive = marked_drive()
  Disk.failing_changes = [each(0..4)]
  expect drive.write(version(1)) fails io.Error { .. }
  seen = reopen().read(3)
  Disk.restart(each(0..4))
  expect seen is :good(_, _) and reopen().read(3) == seen
}

test "a spare that mended its page after a failed sync never brings back the version before" {
  var drive = marked_drive()
  drive.write(version(1))
  flip(offset_of(3) + 100)
  io.sync("a")
  Disk.failing_changes = [1]
  expect drive.write(version(2)) fails io.Error { .. }
  expect reopen().read(3).page() == version(2)

  Disk.restart(each(0..4))
  flip(offset_of(3) + 100)
  expect reopen().read(3).page() == version(2)
}

test "a file that was cut short has damaged pages" {
  create("a", new_header())
  io.open_to_write("a").resize(offset_of(3) + 10)
  expect reopen().read(2) is :good(_, _)
  expect reopen().read(3) is :damaged(_)
}

test "a header that was seen after a failed sync survives a power cut in the next save" {
  Disk.garbles_torn_writes = true
  create("a", new_header())
  var drive = reopen()
  Disk.failing_changes = [3]
  expect drive.save(marked_header()) fails io.Error { .. }
  drive = reopen()
  expect drive.header == marked_header()

  Disk.power_loss_after = each(0..4)
  drive.save(Header { ..marked_header(), standing: :ahead }) catch _ {}
  Disk.restart(each(0..10))
  expect reopen().is_marked(3)
}

test "a header survives saves that stop before their sync, and then a power cut" {
  Disk.garbles_torn_writes = true
  create("a", new_header())
  var drive = reopen()
  Disk.failing_changes = [0]
  expect drive.save(marked_header()) fails io.Error { .. }
  Disk.failing_changes = [each(0..3)]
  expect reopen() fails io.Error { .. }

  Disk.power_loss_after = each(0..3)
  { _ = reopen() } catch _ {}
  Disk.restart(each(0..10))
  expect reopen().header.store == 9
}

test "a header survives damage to one copy, a failure in its repair, and then a power cut" {
  Disk.garbles_torn_writes = true
  create("a", new_header())
  flip(each(0, 1) * block_size + 100)
  io.sync("a")
  Disk.failing_changes = [each(0..4)]
  expect reopen() fails io.Error { .. }

  Disk.power_loss_after = each(0..4)
  { _ = reopen() } catch _ {}
  Disk.restart(each(0..10))
  expect reopen().header == new_header()
}
