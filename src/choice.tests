import ./page { Page }

fn page_of(generation: u64) -> Page { Page { number: 0, generation, contents: [u8(generation)] } }

fn version(generation: u64) -> Reading { :good(page_of(generation), checksum: generation) }

test choose {
  version(2), version(2), false   => :both(page_of(2))
  version(2), version(1), false   => :first(page_of(2))
  version(1), version(2), false   => :second(page_of(2))
  version(1), :damaged(2), false  => :first(page_of(1))
  version(1), :unreadable, false  => :first(page_of(1))
  :damaged(2), version(1), false  => :second(page_of(1))
  :unreadable, version(1), false  => :second(page_of(1))
  :damaged(1), :damaged(1), false => :neither
  :damaged(1), :unreadable, false => :unknown
  version(2), version(2), true    => :both(page_of(2))
  version(1), version(2), true    => :first(page_of(1))
  :damaged(2), version(2), true   => :second(page_of(2))
  :damaged(2), version(1), true   => :neither
  :unreadable, version(1), true   => :unknown
}

test "of two different copies with one generation, the first is kept" {
  other = Reading.good(Page { number: 0, generation: 1, contents: [9] }, checksum: 9)
  expect choose(version(1), other, false) == :first(page_of(1))
}

fn copy_with(text: Str, generation: u64, is_in_doubt: Bool) -> Reading {
  :good(Page { number: 0, generation, contents: text.bytes, is_in_doubt }, checksum: generation)
}

test "a page in doubt takes the contents that it replaces only if it has none" {
  (own, replaced) = (each("", "own"), each("", "replaced"))
  (current, other) = (copy_with(own, 2, true), copy_with(replaced, 1, each(false, true)))
  planned = if each(false, true) {
    plan_repair(0, current, other, may_be_stale: each(false, true))
  } else {
    plan_repair(0, other, current, may_be_stale: false)
  }

  expected = if own == "" and replaced != "" { copy_with(replaced, 3, true) } else { current }
  expect planned?.page == expected.page()
}
