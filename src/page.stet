// A page, and the 4,096-byte block that holds it on a drive:
//
//     0   checksum of the rest of the block, seeded with the store's id
//     8   generation
//     16  page number
//     20  size of the contents
//     22  1 if the page is in doubt, or else 0
//     23  1 in the spare block if the page is only being written again, or else 0
//     32  contents, padded with zeros
//
// The seed and the page number catch a block that was written to the wrong place. A page that has
// never been edited has a block too, so a block of zeros is damage and not an empty page.
import xxh

pub const block_size = 4096
const label_size = 32
pub const max_contents_size = block_size - label_size
pub const max_listed = 256

pub type StoreId = u64
pub type PageNumber = Int where 0 <= it < 1 << 32
pub type Contents = List<u8> where it.size <= max_contents_size

pub data Page {
  number: PageNumber,
  generation: u64,  // Each write of this page has a higher one than the copies that it replaces.
  contents: Contents,
  // The latest contents were lost, and these are what could be salvaged.
  is_in_doubt: Bool = false,
}

// What a drive has in a page's place. `checksum` is the one that's stored in the block.
pub type Reading =
  | good(Page, checksum: u64)
  | damaged(checksum: u64)
  | unreadable  // The drive reported an error, so the block may well be good.

pub fn Reading.page(self) -> read Page? {
  if self is :good(page, _) { page } else { none }
}

pub fn Page.encode(self, store: StoreId, is_rewrite: Bool = false) -> List<u8> {
  claim result.size == block_size

  var block = List.filled(block_size, u8(0))
  block.store_le64(8, @generation)
  block.store_le32(16, u32(@number))
  block.store_le16(20, u16(@contents.size))
  block[22] = if @is_in_doubt { 1 } else { 0 }
  block[23] = if is_rewrite { 1 } else { 0 }
  block[label_size..label_size + @contents.size].copy_from(@contents)
  block.store_le64(0, xxh.xxh64(block[8..], store))
  block
}

// Reads a block as whichever page it says that it is.
pub fn decode(block: [u8], store: StoreId) -> Reading {
  require block.size == block_size

  checksum = block.load_le64(0)
  size = Int(block.load_le16(20))
  if checksum != xxh.xxh64(block[8..], store) or size > max_contents_size {
    return :damaged(checksum)
  }

  page = Page {
    number: block.load_le32(16),
    generation: block.load_le64(8),
    contents: block[label_size..label_size + size],
    is_in_doubt: block[22] != 0,
  }

  :good(page, checksum)
}

pub fn holds_rewrite(block: [u8]) -> Bool { block[23] != 0 }

// Reads the block that was found in the place of page `number`.
pub fn decode_at(number: PageNumber, block: [u8], store: StoreId) -> Reading {
  require block.size == block_size

  reading = decode(block, store)
  if reading is :good(page, checksum) and page.number != number { return :damaged(checksum) }
  reading
}

// Makes a block that lists rising page numbers, each less than `max_listed` past the first. Its
// checksum has another seed, so that it never passes for a page.
pub fn encode_list(numbers: [PageNumber], store: StoreId) -> List<u8> {
  offsets = numbers.map(number => u8(number - numbers[0]))
  Page { number: numbers[0], generation: 0, contents: offsets }.encode(~store)
}

pub fn decode_list(block: [u8], store: StoreId) -> List<PageNumber>? {
  require block.size == block_size

  :good(list, _) = decode(block, ~store) else return none
  list.contents.map(offset => list.number + offset)
}
