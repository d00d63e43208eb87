// Decides, from two drives' headers, whether one of them leads and what has to be compared.
import ./geometry { Regions }
import ./header { Header, Standing }
import ./lineage { Lineage, Tag }

pub type Verdict =
  | level        // Both have every saved edit, though a crash may have cut one write short.
  | first_leads  // Only the first is sure to have every saved edit.
  | second_leads
  | split       // Each may have edits that the other lacks.
  | incomplete  // The one that should lead never finished catching up.

// Returns the place of the drive that leads, or of the first if they're level.
pub fn Verdict.leader(self) -> Int {
  if self is :second_leads { 1 } else { 0 }
}

// True if the drive in that place has to catch up with the other.
pub fn Verdict.is_lagging(self, at: Int) -> Bool { self is not :level and at != @leader() }

pub fn judge(first: Header, second: Header) -> Verdict {
  // If both were changed while apart, a person has to choose.
  claim if first.standing is :ahead and second.standing is :ahead { result is :split }

  // A leader is complete, and the other drive has neither edits of its own nor a later history.
  claim if result is :first_leads { may_replace(first, second) }
  claim if result is :second_leads { may_replace(second, first) }

  // Two drives are trusted alike just when they were last used together and neither is ahead.
  claim (result is :level)
    == (first.lineage.is_in_step_with(second.lineage)
      and first.standing is :level
      and second.standing is :level)

  // A drive that was only away catches up with no question asked.
  claim if first.lineage.is_in_step_with(second.lineage) {
    (if first.standing is :ahead and second.standing is not :ahead { result is :first_leads })
      and (if second.standing is :ahead and first.standing is not :ahead {
        result is :second_leads
      })
  }

  match (has_news(first, second), has_news(second, first)) {
    (true, true) => :split
    (true, false) => if first.standing is :behind { :incomplete } else { :first_leads }
    (false, true) => if second.standing is :behind { :incomplete } else { :second_leads }
    (false, false) => match (first.standing, second.standing) {
      (:behind, :behind) => :incomplete
      (_, :behind) => :first_leads
      (:behind, _) => :second_leads
      else => :level
    }
  }
}

spec fn may_replace(leader: Header, other: Header) -> Bool {
  leader.standing is not :behind
    and other.standing is not :ahead
    and (other.lineage.is_in_step_with(leader.lineage)
      or other.lineage.is_older_than(leader.lineage))
}

// True if the drive may have saved edits that the other has never seen.
fn has_news(drive: Header, other: Header) -> Bool {
  drive.standing is :ahead
    or not (drive.lineage.is_in_step_with(other.lineage)
      or drive.lineage.is_older_than(other.lineage))
}

// A drive that's catching up on every page has nothing to offer in place of a complete one.
pub fn may_keep(kept: Header, other: Header) -> Bool {
  kept.standing is not :behind
    or other.standing is :behind
    or any region in 0..kept.geometry.regions() { not kept.is_behind_on(region) }
}

// The regions where the drives may differ. Marks say nothing about a drive that's out of step.
pub fn suspect_regions(first: Header, second: Header) -> Regions {
  claim if first.lineage.is_in_step_with(second.lineage) {
    every region: Int {
      result.has(region) == (first.marks.has(region) or second.marks.has(region))
    }
  }

  claim if not first.lineage.is_in_step_with(second.lineage) {
    every number in 0..first.geometry.pages { result.has(number / first.geometry.region_pages) }
  }

  if first.lineage.is_in_step_with(second.lineage) {
    first.marks.union(second.marks)
  } else {
    first.geometry.all_regions()
  }
}

// Returns those of `marks` in which the secondary drive has every saved edit. After a kill they're
// all pending again, but it has missed nothing more unless the primary has gone on without it.
pub fn caught_up_regions(
  primary: Header,
  secondary: Header,
  marks: Regions,
  pending: Regions,
) -> Regions {
  has_waited = primary.standing is :level and primary.lineage.is_in_step_with(secondary.lineage)
  marks.difference(if has_waited { pending.difference(secondary.caught_up) } else { pending })
}

// The three saves that take two drives to a new generation with new marks. Two saves wouldn't do:
// a crash between them would look just like one drive being a copy from the generation before.
pub data Handshake {
  proposal: Header,      // This is saved first, on the primary drive,
  acceptance: Header,    // then this on the secondary,
  confirmation: Header,  // and then this on the primary.
}

// `is_behind` says that the secondary drive still has to catch up, other than in `caught_up`.
pub fn Handshake.new(
  primary: Header,
  secondary: Header,
  tag: Tag,
  marks: Regions,
  is_behind: Bool,
  caught_up: Regions = Set(),
) -> Handshake {
  // Wherever a crash stops it, the next run comes to the same verdict, so it copies the same way.
  spec verdict = judge(primary, secondary)
  claim if verdict == (if is_behind { Verdict.first_leads } else { Verdict.level }) {
    judge(result.proposal, result.acceptance) == verdict
      and judge(result.confirmation, result.acceptance) == verdict
      and (tag == secondary.lineage.tag or judge(result.proposal, secondary) == verdict)
  }

  // The secondary says that it's behind just when it is, and the primary keeps its lead till then.
  claim result.proposal.standing == primary.standing and result.confirmation.standing is :level
  claim result.acceptance.standing == if is_behind { Standing.behind } else { Standing.level }

  // Once the secondary has saved, even a conflict or a resync is settled, whatever came before.
  claim if primary.standing is not :behind and is_behind {
    judge(result.proposal, result.acceptance) is :first_leads
  }

  claim judge(result.confirmation, result.acceptance)
    == if is_behind { Verdict.first_leads } else { Verdict.level }

  // The old marks stay until the new ones are saved.
  claim result.proposal.marks == primary.marks
  claim result.acceptance.marks == marks and result.confirmation.marks == marks

  // The last handshake may have stopped after its acceptance.
  was_accepted = primary.lineage.proposed == secondary.lineage.tag
  latest = if was_accepted { primary.lineage.next(secondary.lineage.tag) } else { primary.lineage }
  confirmation = Header { ..primary, lineage: latest.next(tag), standing: :level, marks }
  Handshake {
    proposal: Header { ..primary, lineage: Lineage { ..latest, proposed: tag } },
    acceptance: if is_behind {
      Header { ..confirmation, standing: :behind, caught_up }
    } else {
      confirmation
    },
    confirmation,
  }
}
