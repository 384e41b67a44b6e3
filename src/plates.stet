// Which plate carries which page. Both are numbered from 1.
import json { Json }
import ./pages { Page }

// With `folded`, each sheet is printed from two plates and folded into a section of the book. At
// four pages to a plate, plate 1 has pages 1, 4, 5 and 8, and plate 2 has 2, 3, 6 and 7.
pub type Imposition = consecutive | folded
pub type PagesPerPlate = Int where 1 <= it <= 64
pub type PagesBefore = Int where 0 <= it <= 1_000

pub data Plating {
  pages_per_plate: PagesPerPlate,
  imposition: Imposition,
  pages_before: PagesBefore = 0,  // The front matter, which is on the plates but has no numbers.
}
  where imposition is :consecutive or pages_per_plate % 2 == 0,
    "needs an even pages_per_plate for folded sheets"

pub Plating is Json

pub spec fn carries(plating: Plating, plate: Int, page: Int) -> Bool {
  per_plate = plating.pages_per_plate
  position = plating.pages_before + page
  match plating.imposition {
    :consecutive => (plate - 1) * per_plate < position <= plate * per_plate
    :folded => {
      sheet = (plate + 1) / 2
      (sheet - 1) * 2 * per_plate < position <= sheet * 2 * per_plate
        and (plate % 2 == 1) == (position % 4 <= 1)
    }
  }
}

pub fn Plating.plate_of(self, page: Int) -> Int {
  require page >= 1
  claim every plate: Int { carries(self, plate, page) == (plate == result) }

  earlier = @pages_before + page - 1
  match @imposition {
    :consecutive => earlier / @pages_per_plate + 1
    :folded => 2 * (earlier / (2 * @pages_per_plate)) + if earlier % 4 is 0 | 3 { 1 } else { 2 }
  }
}

// These are all the pages that the plate carries, each once and in order.
pub spec fn are_pages_on(plating: Plating, plate: Int, page_count: Int, pages: [Int]) -> Bool {
  (every page: Int {
    pages.has(page) == (1 <= page <= page_count and carries(plating, plate, page))
  }) and every i in 1..pages.size { pages[i - 1] < pages[i] }
}

pub fn Plating.pages_on(self, plate: Int, page_count: Size) -> List<Int> {
  claim are_pages_on(self, plate, page_count, result)

  var numbers = List<Int>()
  for page in 1..page_count + 1 {
    if @plate_of(page) == plate { numbers.push(page) }
  }

  numbers
}

pub fn changed_pages(before: [Page], after: [Page]) -> List<Int> {
  require before.size == after.size
  claim every page: Int {
    result.has(page) == (1 <= page <= after.size and before[page - 1] != after[page - 1])
  }

  var numbers = List<Int>()
  for index in 0..after.size {
    if before[index] != after[index] { numbers.push(index + 1) }
  }

  numbers
}

pub fn Plating.to_replace(self, changed: [Int]) -> List<Int> {
  require every page in changed { page >= 1 }

  // No changed page is printed from an old plate, and no plate is made needlessly or twice.
  claim every plate: Int {
    result.has(plate) == any page in changed { carries(self, plate, page) }
  }

  claim every page in changed {
    any plate in result { carries(self, plate, page) }
  }

  claim every plate in result { result.count(each => each == plate) == 1 }

  var plates = List<Int>()
  for page in changed { plates.push_unique(@plate_of(page)) }
  plates.sorted()
}
