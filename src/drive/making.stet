// Makes a new drive's file.
part of drive

// A new file begins with this until all its pages are there.
const unfinished_label = "an unfinished mirror drive"

const pages_per_write = 256

// Makes a drive whose pages are all empty. It fails with `exists` if the file holds anything but
// an earlier attempt.
pub fn create(
  path: Path,
  header: Header,
  is_in_doubt: Bool = false,
  logbook: Logbook = Logbook {},
) {
  claim before io.File.write_at(_, _, _) { last is_unfinished returned true }
  claim before io.File.resize(_, _) { last is_unfinished returned true }
  claim before io.remove(_, _) { last is_unfinished returned true }

  // Only an ordinary file is ever taken for one.
  claim before is_unfinished(_) { last io.File.stat returned stat and stat.kind is :file }

  file = io.open_to_write(path)
  if file.stat().kind is not :file { fail file.error(:not_file) }
  file.lock(0s)
  if not is_unfinished(file) { fail file.error(:exists) }

  format(file, header, is_in_doubt) catch error {
    remove(path)  // It may have filled the disk.
    fail error
  }

  size = full_size(header.geometry)
  var drive = Drive { file, header, next_save: 1, do_copies_agree: false, size, logbook }
  drive.save(header)
}

fn format(file: io.File, header: Header, is_in_doubt: Bool) {
  file.resize(0)
  file.write_at(0, unfinished_label)
  file.sync()
  file.write_at(block_size, [u8(0); 2 * block_size])  // No later write should need more space.
  for first in 0..header.geometry.pages by pages_per_write {
    var blocks = List<u8>()
    for number in first..min(first + pages_per_write, header.geometry.pages) {
      blocks.extend(Page { number, generation: 0, contents: [], is_in_doubt }.encode(header.store))
    }

    file.write_at(offset_of(first), blocks)
  }

  file.sync()
}

// Removes a drive that has just been made. A link to it stays, or the next attempt would put the
// drive where the link was, on another disk.
pub fn remove(path: Path) { io.remove(file_details.resolve_link(path)) }

// True if the file is empty, or `create` hasn't finished with it.
pub fn is_unfinished(file: io.File) -> Bool {
  start = read_blocks(file, 0, 2)
  if header.decode(start[block_size..]) is not none { return false }
  if start.starts_with(unfinished_label) { return true }

  // The label itself may have been cut short or torn.
  label = unfinished_label.bytes
  file.size() <= label.size
    and (every at in 0..label.size { start[at] == label[at] or start[at] == 0 })
}
