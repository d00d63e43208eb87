// Carries out the answer to the question of which drive to keep.
part of store

// Settles a conflict in favor of the named drive, so that a resync overwrites the other. Returns
// whether there's another. Where there's no conflict, it can't be used to bring back a stale drive.
pub fn keep(paths: [Path], name: Str) -> Bool {
  claim before Store.new(_, chosen, verdict) {
    verdict is :first_leads
      and chosen[0].name() == name
      and (any pair.find(_, _) returned found { needs_decision(found.drives) })
  }

  claim before give_up_catching_up(_) {
    any pair.find(_, _) returned found { needs_decision(found.drives) }
  }

  // An answer never costs every page while there's a complete drive to keep.
  claim before give_up_catching_up(kept) {
    every pair.find(_, _) returned found {
      (any region in 0..kept.header.geometry.regions() { not kept.header.is_behind_on(region) })
        or every drive in found.drives { drive.header.standing is :behind }
    }
  }

  claim never uses files except [pair.find, Store.new, give_up_catching_up]

  var drives = find_drives(paths)
  has_both = drives.size == 2
  at = drives.find_where(drive => drive.name() == name) else fail Problem.not_in_use(name)
  drives.swap(0, at)
  match verdict_on(drives) {
    :level | :first_leads => if not has_both { fail Problem.needs_both_drives }
    :second_leads => fail Problem.out_of_date(name)
    :split | :incomplete => {
      if has_both and not reunion.may_keep(drives[0].header, drives[1].header) {
        fail Problem.nothing_to_keep(name)
      }

      if lineup.blocking_drive(drives, :first_leads) is some(blocking) {
        fail Problem.read_only(blocking)
      }

      if drives[0].header.standing is :behind {
        give_up_catching_up(edit drives[0]) catch error { fail Problem.last_drive_failed(error) }
      }

      _ = Store.new(paths, drives, :first_leads)
    }
  }

  has_both
}

// Makes a drive that's behind usable, by putting every page that may be stale in doubt. It forgets
// its history too, so that it can't overwrite the drive that it was following without being asked.
fn give_up_catching_up(edit drive: Drive) {
  proved require drive.header.standing is :behind

  claim if succeeds { drive.header.standing is :ahead }
  claim drive.header.geometry == (old drive).header.geometry

  // It says that it's behind until all those pages are in doubt.
  claim before Drive.save(saving, header) {
    was = (old drive).header
    header.standing == was.standing or every number in 0..was.geometry.pages {
      if was.is_behind_on(number / was.geometry.region_pages) { is_in_doubt(saving, number) }
    }
  }

  // It puts no other page in doubt.
  claim before Drive.write(_, page) {
    was = (old drive).header
    was.is_behind_on(page.number / was.geometry.region_pages)
  }

  drive.recover()
  header = copy drive.header
  missed = header.missed()
  drive.logbook.in_doubt = drive.logbook.in_doubt.union(header.geometry.pages_of(missed))
  drive.save_logbook()
  Monitor.report(:giving_up(missed.size, header.geometry.regions(), drive.name()))
  var done = 0
  for region in missed {
    invariant identical(drive.header, header)
    invariant every number in 0..header.geometry.pages {
      its_region = number / header.geometry.region_pages
      if missed.has(its_region) and not _rest.has(its_region) { is_in_doubt(drive, number) }
    }

    put_in_doubt(edit drive, region)
    done += 1
    event.report_progress(done, missed.size)
  }

  fresh = Lineage.first(lineage.random_tag())
  drive.save(Header { ..header, lineage: fresh, standing: :ahead, caught_up: Set() })
}

fn put_in_doubt(edit drive: Drive, region: Region) {
  spec geometry = (old drive).header.geometry
  claim identical(drive.header, (old drive).header)
  claim every number in 0..geometry.pages {
    if succeeds and (number / geometry.region_pages == region or is_in_doubt(old drive, number)) {
      is_in_doubt(drive, number)
    }
  }

  (first, end) = drive.header.geometry.span(region)
  for number in first..end {
    reading = drive.inspect(number)
    if reading.page()?.is_in_doubt != true { drive.write(choice.page_in_doubt(number, reading)) }
  }
}
