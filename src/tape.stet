// Numbers that are read back in the order that they were added, as varints. They're kept in small
// pages, since hundreds of lists that grow by doubling leave as much memory again unused.
import leb128

const page_size = 512

pub type Tape { full_pages: List<List<u8>> = [], last_page: List<u8> = [] }

// A place between two numbers, which is the start by default.
pub data Place { page: Size = 0, at: Int = 0 }

pub fn Tape.new() -> Tape { Tape {} }

pub fn Tape.push(edit self, number: u64) {
  if @last_page.size > page_size - leb128.max_size {
    @full_pages.push(replace(edit @last_page, []))
    @last_page.reserve(page_size)
  }

  leb128.put(edit @last_page, number)
}

// Returns the number after this place, and moves the place past it.
pub inline fn Tape.next(self, edit place: Place) -> u64? {
  while place.page < @full_pages.size {
    if leb128.read(@full_pages[place.page], edit place.at) is some(number) { return number }
    place = Place { page: place.page + 1 }
  }

  leb128.read(@last_page, edit place.at)
}
