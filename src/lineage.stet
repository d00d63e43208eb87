// A drive's generation number, and how it got there. Two drives move to a new generation together
// whenever their marks change, so comparing them shows whether one is an old copy.

// The header's block has room for this many earlier tags.
pub const max_earlier = 256

// Each generation has a random tag, since two histories that have forked reach the same numbers.
pub type Tag = u64
type Tags = List<Tag> where it.size <= max_earlier

pub data Lineage {
  generation: u64,
  tag: Tag,
  earlier: Tags = [],  // The newest is first.
  // The tag of the next generation, if the other drive may have reached that already.
  proposed: Tag? = none,
}

pub fn random_tag() -> Tag { Random.bytes(8).load_le64(0) }

pub fn Lineage.first(tag: Tag) -> Lineage { Lineage { generation: 1, tag } }

pub fn Lineage.next(self, tag: Tag) -> Lineage {
  earlier = [@tag] + @earlier.first_items(max_earlier - 1)
  Lineage { generation: @generation + 1, tag, earlier }
}

// True if the two were last used together, so that their marks cover every difference.
pub fn Lineage.is_in_step_with(self, other: Lineage) -> Bool {
  @tag == other.tag or @proposed == other.tag or other.proposed == @tag
}

// True if `other` has been through this generation, and has moved on.
pub fn Lineage.is_older_than(self, other: Lineage) -> Bool {
  @generation < other.generation and other.earlier.has(@tag)
}

test "an old copy is known as long as its tag is remembered" {
  old_copy = Lineage.first(0)
  var current = old_copy
  for tag in 1..=max_earlier {
    current = current.next(u64(tag))
    expect old_copy.is_older_than(current) and not current.is_older_than(old_copy)
    expect not old_copy.is_in_step_with(current)
  }

  expect not old_copy.is_older_than(current.next(999))
}

test "histories that have forked are neither in step nor older" {
  one = Lineage.first(0).next(1)
  for other in [Lineage.first(0).next(2), Lineage.first(0).next(2).next(3)] {
    expect not one.is_in_step_with(other) and not one.is_older_than(other)
  }
}

test "a drive is in step with one that has reached the generation that it proposed" {
  proposer = Lineage { ..Lineage.first(0), proposed: 1 }
  expect proposer.is_in_step_with(Lineage.first(0).next(1))
  expect Lineage.first(0).next(1).is_in_step_with(proposer)
}
