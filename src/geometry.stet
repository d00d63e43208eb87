// How many pages a store has, and how they're grouped into regions.
import ./page { PageNumber }
import ./ranges { Ranges }

// The bitmap has a bit for each region, and has to fit in the header's block.
pub const max_regions = 8192
const usual_region_pages = 64

pub type PageCount = Int where 1 <= it <= 1 << 32, "has to be from 1 to 4,294,967,296"
pub type Region = Int
pub type Regions = Set<Region>

pub data Geometry { pages: PageCount, region_pages: PageCount }
  where pages <= region_pages * max_regions

// Returns none if that would make too many regions.
pub fn Geometry.of(pages: PageCount, region_pages: PageCount) -> Geometry? {
  if pages <= region_pages * max_regions { Geometry { pages, region_pages } } else { none }
}

pub fn Geometry.usual(pages: PageCount) -> Geometry {
  Geometry { pages, region_pages: max(usual_region_pages, pages.ceil_div(max_regions)) }
}

pub fn Geometry.regions(self) -> Int { @pages.ceil_div(@region_pages) }

pub fn Geometry.all_regions(self) -> Regions {
  claim every number in 0..@pages { result.has(number / @region_pages) }

  regions = List.filled_by(@regions(), region => region)
  prove every number in 0..@pages { regions[number / @region_pages] == number / @region_pages }
  Set.of(regions)
}

pub fn Geometry.regions_from(self, first: Region) -> Regions {
  Set.of(List.filled_by(@regions() - first, at => first + at))
}

pub fn Geometry.region_of(self, number: PageNumber) -> Region { number / @region_pages }

// Returns the region's first page, and the one after its last.
pub fn Geometry.span(self, region: Region) -> (Int, Int) {
  claim every number in 0..@pages {
    (result.0 <= number < result.1) == (number / @region_pages == region)
  }

  (region * @region_pages, min((region + 1) * @region_pages, @pages))
}

pub fn Geometry.pages_of(self, regions: Regions) -> Ranges {
  var pages = Ranges()
  for region in regions {
    (first, end) = @span(region)
    pages.add(first, end)
  }

  pages
}

pub fn Geometry.regions_of(self, pages: Ranges) -> Regions {
  var regions = Regions()
  for span in pages.spans {
    for region in @region_of(span.first)..=@region_of(span.end - 1) { regions.add(region) }
  }

  regions
}

test "each page is in the span of its region" (pages: PageCount, number: PageNumber) {
  geometry = Geometry.usual(pages)
  region = geometry.region_of(number % pages)
  (first, end) = geometry.span(region)
  expect first <= number % pages < end <= pages
  expect region < geometry.regions() <= max_regions
}

expect Geometry.of(8192, 1) is not none
expect Geometry.of(8193, 1) is none
