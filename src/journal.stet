// When each of a level's promotions was made, and which band has its trial.
import ./tape { Place, Tape }

// The level had `results` results, and the search had spent `spent` games.
pub data Note { band: Size, results: u32, spent: Int }

// A note is written as its band and its Gap. A bit beside the band says whether the gap follows,
// or is the same as the last, as it is in a hand.
pub type Journal {
  tape: Tape = Tape.new(),
  end: Stamp = Stamp {},
  pub readonly notes: ProofOnly<List<Note>> = proof_only([]),
  marks: ProofOnly<List<Mark>> = proof_only([Mark { written: 0, stamp: Stamp {} }]),
}
  claim @marks.size == @notes.size + 1 and @is_at(Bookmark {}, 0)
  claim @marks[@notes.size] == Mark { written: @tape.numbers.size, stamp: @end }
  claim every i, note in @notes { is_between(note, @marks[i], @marks[i + 1], @tape.numbers) }

// How many results came in and how many games were spent, between one promotion and the next.
data Gap { results: u32 = 0, spent: Int = 0 }

// When a promotion was made, and the gap that led up to it.
pub data Stamp { results: u32 = 0, spent: Int = 0, gap: Gap = Gap {} }

// A place between two notes, which is the start by default.
pub data Bookmark { place: Place = Place {}, stamp: Stamp = Stamp {} }

// How many numbers the tape had after some note, and that note's stamp.
spec data Mark { written: Int, stamp: Stamp }

// Whether exactly `passed` notes come before the bookmark.
pub spec fn Journal.is_at(self, bookmark: Bookmark, passed: Int) -> Bool {
  0 <= passed < @marks.size
    and @tape.is_at(bookmark.place, @marks[passed].written)
    and bookmark.stamp == @marks[passed].stamp
}

spec fn is_between(note: Note, from: Mark, to: Mark, numbers: [u64]) -> Bool {
  gap = to.stamp.gap
  is_new = gap != from.stamp.gap
  at = from.written
  note.results == to.stamp.results == from.stamp.results + gap.results
    and note.spent == to.stamp.spent == from.stamp.spent + gap.spent
    and 0 <= at
    and at + 1 + 2 * Int(is_new) == to.written <= numbers.size
    and numbers[at] == 2 * note.band + Int(is_new)
    and if is_new {
      numbers[at + 1] == gap.results and numbers[at + 2] == gap.spent
    }
}

pub fn Journal.new() -> Journal {
  claim result.notes == []

  Journal {}
}

pub fn Journal.push(edit self, note: Note) {
  claim @notes == old @notes + [note]

  gap = Gap { results: note.results - @end.results, spent: note.spent - @end.spent }
  @tape.push(u64(2 * note.band + Int(gap != @end.gap)))
  if gap != @end.gap {
    @tape.push(gap.results)
    @tape.push(u64(gap.spent))
  }

  @end = Stamp { results: note.results, spent: note.spent, gap }
  @notes = proof_only(@notes + [note])
  @marks = proof_only(@marks + [Mark { written: @tape.numbers.size, stamp: @end }])
}

// Returns the note after the bookmark, and moves the bookmark past it.
pub inline fn Journal.next(self, edit bookmark: Bookmark) -> Note? {
  claim every passed, note in @notes {
    if @is_at(old bookmark, passed) { result == note and @is_at(bookmark, passed + 1) }
  }

  claim if @is_at(old bookmark, @notes.size) { result is none }

  code = Int(try @tape.next(edit bookmark.place))
  edit stamp = bookmark.stamp
  if code % 2 == 1 {
    results = @tape.next(edit bookmark.place) else panic("a gap was written")
    spent = @tape.next(edit bookmark.place) else panic("a gap was written")
    stamp.gap = Gap { results: u32(results), spent: Int(spent) }
  }

  stamp.results += stamp.gap.results
  stamp.spent += stamp.gap.spent
  Note { band: code / 2, results: stamp.results, spent: stamp.spent }
}
