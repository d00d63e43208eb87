// Helpers for the tests that run the real main on a simulated machine.
import file_details
import server/scenarios { CommandResult, main_host, read_file_bytes, run_command, write_file }
import ./bench { offset_of }
import ./main

pub const same_disk = "mirror: both files are on the same disk, so one failure could take both. Is each drive mounted?\n"

// The options that a store is created with, and any page that's then given "gauze 120".
pub data Sample { options: Text, gauze_page: Int? = none }

// Runs a test's commands on a machine that has that store in the files a and b.
pub fn with_store(sample: Sample, scene: fn()) {
  scenarios.run(main.main, autostart: false, () => {
    expect run_command("a b create {sample.options}") == CommandResult { stderr: same_disk }
    if sample.gauze_page is some(number) {
      expect run_command("a b put {number} 'gauze 120'") == CommandResult {}
    }

    scene()
  })
}

pub fn succeed(command: Str) { expect run_command(command).exit_code == 0 }

pub fn file(name: Str) -> List<u8> { read_file_bytes(name) else panic("there's no such drive") }

pub fn are_pages_identical() -> Bool { file("a")[offset_of(0)..] == file("b")[offset_of(0)..] }

// Wipes the pages' blocks. No program should have the file open.
pub fn damage(name: Str, numbers: [Int]) {
  var contents = file(name)
  for number in numbers { contents[offset_of(number)..offset_of(number + 1)].fill(0) }
  write_file(name, contents)
}

pub fn cut_short(name: Str, size: Int) { write_file(name, file(name)[..size]) }

pub fn set_mode(path: Path, mode: Int) {
  main_host().edit_disk(disk => {
    with Fs, Disk, FileInfo, FileControl = edit disk {
      file_details.chmod(path, mode) catch _ { panic("there's no such drive") }
    }
  })
}
