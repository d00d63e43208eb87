fn gauze() -> Page {
  Page { number: 7, generation: 3, contents: "gauze 120".bytes }
}

test "a page reads back as it was written" (page: Page, store: StoreId) {
  expect decode_at(page.number, page.encode(store), store).page() == page
}

test "the fullest page at the last place reads back" {
  contents = List.filled(4064, u8(255))
  page = Page { number: (1 << 32) - 1, generation: u64.max_value(), contents, is_in_doubt: true }
  expect decode(page.encode(1), 1).page() == page
}

test "a change to any byte of a block is noticed" {
  var block = gauze().encode(1)
  for at in 0..block_size {
    block[at] ^= 1
    expect decode(block, 1) is :damaged(_)
    block[at] ^= 1
  }
}

test "zeros, another page and another store's page are all damage" {
  expect decode_at(0, List.filled(block_size, u8(0)), 0) is :damaged(_)
  expect decode_at(8, gauze().encode(1), 1) is :damaged(_)
  expect decode_at(7, gauze().encode(2), 1) is :damaged(_)
}

test "a list of pages reads back, and is never taken for a page" (first: u16, store: StoreId) {
  numbers: List<PageNumber> = [first, Int(first) + 3, Int(first) + max_listed - 1]
  block = encode_list(numbers, store)
  expect decode_list(block, store) == numbers and decode(block, store) is :damaged(_)
  expect decode_list(Page { number: first, generation: 0, contents: [0] }.encode(store), store)
    is none
}
