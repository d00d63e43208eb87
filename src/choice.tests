import ./page { Page }

fn version(generation: u64) -> Reading {
  :good(Page { number: 0, generation, contents: [u8(generation)] }, checksum: generation)
}

test choose {
  version(2), version(2), false   => :both
  version(2), version(1), false   => :first
  version(1), version(2), false   => :second
  version(1), :damaged(2), false  => :first
  version(1), :unreadable, false  => :first
  :damaged(2), version(1), false  => :second
  :unreadable, version(1), false  => :second
  :damaged(1), :damaged(1), false => :neither
  :damaged(1), :unreadable, false => :unknown
  version(2), version(2), true    => :both
  version(1), version(2), true    => :first
  :damaged(2), version(2), true   => :second
  :damaged(2), version(1), true   => :neither
  :unreadable, version(1), true   => :unknown
}

test "of two different copies with one generation, the first is kept" {
  other = Reading.good(Page { number: 0, generation: 1, contents: [9] }, checksum: 9)
  expect choose(version(1), other, false) == :first
}
