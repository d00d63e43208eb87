import file_details
import system { FakeDisk }
import tasks
import ./geometry { Geometry }
import ./header { Header }
import ./lineage { Lineage }

with Fs, Disk, FileInfo, FileControl = FakeDisk.new()

fn make(path: Path, store: u64 = 1) {
  drive.create(path, Header { store, geometry: Geometry.usual(2), lineage: Lineage.first(1) })
}

fn Found.names(self) -> List<Text> { @drives.map(each => copy each.name()) }

test "drives come in the order that they were named" {
  make("a")
  make("b")
  expect find(["a", "b"], 0s).names() == ["a", "b"]
  expect find(["b", "a"], 0s).names() == ["b", "a"]
}

test "a file that's missing, empty or something else is absent" {
  make("a")
  io.save("empty", "")
  io.save("notes", "call the pharmacy")
  found = find(["a", "missing", "empty", "notes"], 0s)
  expect found.names() == ["a"]
  expect found.absences.map(absence => absence.reason)
    == ["no such file or folder", "it's empty or unfinished", "it has no readable header"]
}

test "a drive that's in use isn't taken for absent" {
  make("a")
  make("b")
  _other = find([each("a", "b")], 0s)
  expect find(["a", "b"], 1s) fails Problem.in_use
}

test "one file twice, or two stores' drives, are refused" {
  make("a")
  make("b", store: 2)
  expect find(["a", "./a"], 0s) fails Problem.same_file
  expect find(["a", "b"], 0s) fails Problem.different_stores
}

test "one failed read doesn't make a drive absent" {
  make("a")
  Disk.read_at_yielding.answer_next(:failed(:other))
  expect find(["a"], 0s).names() == ["a"]
}

test "a drive that can only be read isn't absent" {
  make("a")
  Disk.open.answer_next(:failed(each(:read_only, :denied)))
  expect find(["a"], 0s).names() == ["a"]
}

test "a program that can only read a drive takes turns with one that can write it" {
  make("a")
  modes = each([0o444, 0o644], [0o644, 0o444])
  file_details.chmod("a", modes[0])
  _other = find(["a"], 0s)
  file_details.chmod("a", modes[1])
  expect find(["a"], 0s) fails Problem.in_use
}

test "a program that's waiting for one drive leaves the other free" {
  make("a")
  make("b")
  paths: [Path; 2] = each(["a", "b"], ["b", "a"])
  held = each(0, 1)
  _other = find([paths[held]], 0s)
  _ = tasks.all(
    () => { expect find(paths, 10s) fails Problem.in_use },
    () => {
      _ = tasks.sleep(each(1ms, 5s, 9s))
      expect find([paths[1 - held]], 0s) succeeds
    },
  )
}
