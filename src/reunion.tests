import ./geometry { Geometry, Region }
import ./header { Standing }

// A header whose generations after the first had these tags.
fn drive(tags: [Tag], standing: Standing, marks: [Region] = []) -> Header {
  var lineage = Lineage.first(0)
  for tag in tags { lineage = lineage.next(tag) }
  geometry = Geometry { pages: 4, region_pages: 1 }
  Header { store: 1, geometry, lineage, standing, marks: Set.of(marks) }
}

test judge {
  drive([1], :level), drive([1], :level)          => :level
  drive([1], :ahead), drive([1], :level)          => :first_leads
  drive([1], :level), drive([1], :ahead)          => :second_leads
  drive([1], :level), drive([1], :behind)         => :first_leads
  drive([1], :behind), drive([1], :level)         => :second_leads
  drive([1], :behind), drive([1], :ahead)         => :second_leads
  drive([1], :ahead), drive([1], :ahead)          => :split
  drive([1], :behind), drive([1], :behind)        => :incomplete
  drive([1], :level), drive([1, 2], :level)       => :second_leads
  drive([1], :ahead), drive([1, 2], :level)       => :split
  drive([1], :level), drive([1, 2], :behind)      => :incomplete
  drive([1, 2], :level), drive([1, 3], :level)    => :split
  drive([1, 2], :level), drive([1, 3, 4], :level) => :split
}

test "only marked regions are compared, unless a drive is an old copy" {
  expect suspect_regions(drive([1], :ahead, [0]), drive([1], :level, [2])) == Set.of([0, 2])
  expect suspect_regions(drive([1, 2], :level), drive([1], :level)) == Set.of([0, 1, 2, 3])
}

test "drives stay in step however many handshakes are cut short" (cuts: List<(Bool, Bool)>) {
  var primary = drive([], :level), secondary = drive([], :level)
  for at, (was_accepted, trades_places) in cuts {
    steps = Handshake(primary, secondary, u64(at + 1), Regions(), false)
    primary = steps.proposal
    if was_accepted { secondary = steps.acceptance }
    if trades_places { swap(edit primary, edit secondary) }
    expect judge(primary, secondary) == :level
  }
}

test "a copy from before a handshake is out of step after it" {
  backup = drive([], :level)
  steps = Handshake(backup, backup, 1, Regions(), false)
  expect judge(backup, steps.confirmation) == :second_leads
  expect suspect_regions(backup, steps.confirmation).size == 4
}

test "a secondary that has saved only part of the history doesn't shorten the primary's" {
  first = Handshake(drive([1, 2], :level), drive([1, 2], :behind), 3, Regions(), true)
  var secondary = first.acceptance
  secondary.lineage.earlier.truncate(1)
  second = Handshake(first.proposal, secondary, 4, Regions(), true)
  expect second.confirmation.lineage == drive([1, 2, 3, 4], :level).lineage
}
