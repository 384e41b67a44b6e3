// What a printing changes. The chair sees this before its release, and teachers afterward.
import json { Json }
import ./flow { Obstacle }
import ./pages { Page }
import ./plates { are_pages_on, Plating }

pub data Erratum {
  id: Text,
  page: Int,
  paragraph: Int,
  find: Text,
  replace: Text,
  reason: Text,
  obstacle: Obstacle?,
}

// `pages` has all that the plate carries, whether or not they changed.
pub data Plate { number: Int, pages: List<Int> }

pub data Report {
  fitted: List<Erratum> = [],
  waiting: List<Erratum> = [],
  changed_pages: List<Int> = [],
  plates: List<Plate> = [],
}

pub Report is Json

// A printer who has the old plates, and follows the report, prints exactly the new pages.
pub spec fn Report.guides_the_printer(
  self,
  plating: Plating,
  old_pages: [Page],
  new_pages: [Page],
) -> Bool {
  new_pages.size == old_pages.size
    and (every page: Int {
      @changed_pages.has(page)
        == (1 <= page <= new_pages.size and old_pages[page - 1] != new_pages[page - 1])
    })
    and (every page in @changed_pages {
      any plate in @plates { plate.pages.has(page) }
    })
    and every plate in @plates {
      are_pages_on(plating, plate.number, new_pages.size, plate.pages)
        and (any page in plate.pages { @changed_pages.has(page) })
        and @plates.count(each => each.number == plate.number) == 1
    }
}

pub proof fn reads_back(report: Report) {
  claim json.try_decode<Report>(json.encode(report)) == report
}
