// Helpers for the engine's tests, whose store is in the files a and b.
import io
import xxh
import ./drive { Drive }
import ./event { Event, Monitor }
import ./geometry { Geometry }
import ./header { Header }
import ./logbook { Logbook }
import ./page { Reading }
import ./pair
import ./setup
import ./store { Store }

// A file's layout is spelled out again here, so that the tests notice if the program's changes.
pub const block_size = 4096
pub const spare_at = 2 * block_size

pub fn offset_of(number: Int) -> Int { (3 + number) * block_size }

pub shared type Recorder { pub events: List<Event> = [] }

pub Recorder is Monitor {
  fn report(edit self, event: Event) { @events.push(event) }
}

pub type Side = a | b

pub fn Side.path(self) -> Path {
  if self is :a { "a" } else { "b" }
}

pub fn Side.other(self) -> Side {
  if self is :a { :b } else { :a }
}

// The store has four regions, and the last is short.
pub fn create() {
  setup.create("a", "b", Geometry { pages: 7, region_pages: 2 })
}

pub fn open_both() -> Store { Store.open(["a", "b"]) }
pub fn open_only(path: Path) -> Store { Store.open([path, "nowhere"]) }

pub fn put_and_close(take opened: Store, number: Int, text: Str) {
  outcome = opened.put(number, text.bytes)
  expect outcome is :written
  opened.close()
}

// Returns how many pages differed.
pub fn resync_and_close(take opened: Store) -> Int {
  var differed = 0
  for region in opened.regions_left().keys() { differed += opened.resync(region).differed }
  opened.close()
  differed
}

pub fn text_of(take opened: Store, number: Int) -> Text { opened.get(number).utf8_lossy() }

pub fn header_of(path: Path) -> Header { pair.find([path], 0s).drives[0].header }

pub fn logbook_of(path: Path) -> Logbook { pair.find([path], 0s).drives[0].logbook }

// Returns the file as the program wrote it before there were logbooks.
pub fn without_logbook(take file: List<u8>) -> List<u8> {
  for at in [0, block_size] {
    file[at + 78..at + 1024].fill(0)
    file.store_le64(at, xxh.xxh64(file[at + 8..at + block_size]))
  }

  file
}

pub fn data_pages(path: Path) -> List<u8> { io.read(path)[offset_of(0)..] }

// Changes a byte of the page's contents, or wipes its whole block.
pub fn damage(path: Path, number: Int, is_wiped: Bool = false) {
  file = io.open_to_write(path)
  at = offset_of(number)
  if is_wiped { file.write_at(at, [u8(0); block_size]) } else { file.write_at(at + 4000, "?") }
  file.sync()
}

// Reads the page that `Drive.recover` would leave.
pub fn read_as_recovered(drive: Drive, number: Int) -> Reading {
  var reading = drive.read(number)
  drive.allow_for_recovery(number, edit reading)
  reading
}

// A file that's shorter already stays so.
pub fn cut_durably(path: Path, size: Int) {
  file = io.open_to_write(path)
  file.resize(min(file.size(), size))
  file.sync()
}
