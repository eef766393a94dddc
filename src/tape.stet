// Numbers that are read back in the order that they were added, as varints. They're kept in small
// pages, since hundreds of lists that grow by doubling leave as much memory again unused.
import leb128

const page_size = 512

pub type Tape {
  full_pages: List<List<u8>> = [],
  last_page: List<u8> = [],
  pub readonly numbers: ProofOnly<List<u64>> = proof_only([]),  // All that were added,
  places: ProofOnly<List<Place>> = proof_only([Place {}]),      // and the places around them.
}
  claim @places.size == @numbers.size + 1 and @is_at(Place {}, 0)
  claim @places[@numbers.size].page == @full_pages.size
    and @places[@numbers.size].at == @last_page.size
  claim every i, number in @numbers {
    is_between(number, @places[i], @places[i + 1], @full_pages + [@last_page])
  }

// A place between two numbers, which is the start by default.
pub data Place { page: Size = 0, at: Int = 0 }

// Whether exactly `passed` numbers come before the place.
pub spec fn Tape.is_at(self, place: Place, passed: Int) -> Bool {
  0 <= passed < @places.size and @places[passed] == place
}

// A number that would begin at the end of a page begins on the next one.
spec fn is_between(number: u64, from: Place, to: Place, pages: [List<u8>]) -> Bool {
  to.page < pages.size
    and (to.page == from.page or (to.page == from.page + 1 and from.at == pages[from.page].size))
    and 0 <= start(from, to) < to.at <= pages[to.page].size
    and pages[to.page][start(from, to)..to.at] == leb128.encoding(number)
}

spec fn start(from: Place, to: Place) -> Int {
  if to.page == from.page { from.at } else { 0 }
}

spec fn Tape.pages(self) -> [List<u8>] { @full_pages + [@last_page] }

pub fn Tape.new() -> Tape {
  claim result.numbers == []

  Tape {}
}

pub fn Tape.push(edit self, number: u64) {
  claim @numbers == old @numbers + [number]
  claim every place: Place {
    every passed: Int {
      if (old self).is_at(place, passed) { @is_at(place, passed) }
    }
  }

  if @last_page.size > page_size - leb128.max_size {
    @full_pages.push(replace(edit @last_page, []))
    @last_page.reserve(page_size)
  }

  leb128.put(edit @last_page, number)
  @numbers = proof_only(@numbers + [number])
  @places = proof_only(@places + [Place { page: @full_pages.size, at: @last_page.size }])
}

// Returns the number after this place, and moves the place past it.
pub inline fn Tape.next(self, edit place: Place) -> u64? {
  claim every passed in 0..@numbers.size {
    if @is_at(old place, passed) { result == @numbers[passed] and @is_at(place, passed + 1) }
  }

  claim if @is_at(old place, @numbers.size) { result is none and place == old place }

  while place.page < @full_pages.size {
    invariant every passed in 0..@numbers.size {
      if @is_at(old place, passed) {
        is_between(@numbers[passed], place, @places[passed + 1], @pages())
      }
    }

    if leb128.read(@full_pages[place.page], edit place.at) is some(number) { return number }
    place = Place { page: place.page + 1 }
  }

  leb128.read(@last_page, edit place.at)
}

proof fn reads_back(number: u64, from: Place, to: Place, pages: [List<u8>]) {
  require is_between(number, from, to, pages)

  about is_between(number, from, to, pages)
  claim leb128.end(pages[to.page][start(from, to)..], 0) == to.at - start(from, to)
  claim leb128.first(pages[to.page][start(from, to)..]) == number

  leb128.reads_back(pages[to.page][start(from, to)..], number)
}
