// The school book, which holds each class's unfinished term and its best result.
import bytes { Bytes }
import crc
import ./class { class_size }
import ./diary { Diary }

part theorems/book

pub type Headcount = Int where 0 <= it <= class_size

// How a term ended.
pub data Outcome { score: Int, left_behind: Headcount }

// How a term compares with the substitute's. The report says it in a sentence, and a best in a word
// or two.
pub type Verdict = beat | matched | fell_short | left_behind(Headcount)

// This is README.md's rule in its own words. Keep it apart from `is_better_than`, which it checks.
pub spec fn displaces(outcome: Outcome, best: Outcome?) -> Bool {
  best is not some(earlier)
    or outcome.left_behind < earlier.left_behind
    or (outcome.left_behind == earlier.left_behind and outcome.score > earlier.score)
}

fn Outcome.is_better_than(self, other: Outcome) -> Bool {
  if @left_behind != other.left_behind { return @left_behind < other.left_behind }
  @score > other.score
}

pub fn Outcome.verdict(self, score_to_beat: Int) -> Verdict {
  claim (result is :beat) == (@left_behind == 0 and @score > score_to_beat)
  claim (result is :matched) == (@left_behind == 0 and @score == score_to_beat)
  claim (result is :fell_short) == (@left_behind == 0 and @score < score_to_beat)
  claim if result is :left_behind(count) { count == @left_behind }

  if @left_behind > 0 { return :left_behind(@left_behind) }
  if @score > score_to_beat {
    :beat
  } else if @score == score_to_beat {
    :matched
  } else {
    :fell_short
  }
}

pub Verdict is Shown {
  fn text(self) -> Text {
    match self {
      :beat => "beat"
      :matched => "matched"
      :fell_short => "fell short"
      :left_behind(count) => "{count} left behind"
    }
  }
}

// The score to beat is kept, since working it out takes the substitute a whole term.
pub data Entry { score_to_beat: Int, days: Diary?, best: Outcome? }

// The entries go by class number, and the one that was changed last comes last.
pub type Book { pub readonly entries: Map<Int, Entry> = Map() }
  claim every _, entry in @entries { entry.days is not none or entry.best is not none }

  claim every method except [put] { keeps_bests(old self, self) }

// No best is lost or gets worse, and one that left nobody behind never gives way to one that did.
pub spec fn keeps_bests(before: Book, after: Book) -> Bool {
  every number: Int {
    if before.best(number) is some(earlier) {
      after.best(number) is some(later)
        and later.left_behind <= earlier.left_behind
        and (later.left_behind < earlier.left_behind or later.score >= earlier.score)
    }
  }
}

pub spec fn changes_only(before: Book, after: Book, class_number: Int) -> Bool {
  every other: Int {
    other == class_number or after.entries.get(other) == before.entries.get(other)
  }
}

Book is Bytes { is_saved = true }

pub fn Book.new() -> Book { Book {} }

pub fn Book.days(self, class_number: Int) -> Diary? { @entries.get(class_number)?.days }

pub fn Book.best(self, class_number: Int) -> Outcome? { @entries.get(class_number)?.best }

// Returns the numbers of the classes, with the most recently changed first.
pub fn Book.classes(self) -> List<Int> { @entries.keys().reversed() }

// Returns the class whose unfinished term was changed last.
pub fn Book.latest_unfinished(self) -> Int? {
  @classes().first_where(number => @days(number) is not none)
}

pub fn Book.classes_beaten(self) -> Int {
  @entries.count(
    (_, entry) => entry.best is some(best) and best.verdict(entry.score_to_beat) is :beat
  )
}

// Replaces the class's unfinished term. With none, it drops it.
pub fn Book.keep_term(edit self, class_number: Int, score_to_beat: Int, days: Diary?) {
  claim @days(class_number) == days and @best(class_number) == (old self).best(class_number)
  claim changes_only(old self, self, class_number)

  @put(class_number, Entry { score_to_beat, days, best: @best(class_number) })
}

// Ends the class's unfinished term, and returns whether it's the new best.
pub fn Book.finish_term(
  edit self,
  class_number: Int,
  score_to_beat: Int,
  outcome: Outcome,
) -> Bool {
  claim result == displaces(outcome, (old self).best(class_number))
  claim @best(class_number) == if result { outcome } else { (old self).best(class_number) }
  claim @days(class_number) is none
  claim changes_only(old self, self, class_number)

  earlier = @best(class_number)
  is_new_best = earlier is not some(best) or outcome.is_better_than(best)
  @put(class_number, Entry {
    score_to_beat,
    days: none,
    best: if is_new_best { outcome } else { earlier },
  })

  is_new_best
}

fn Book.put(edit self, class_number: Int, take entry: Entry) {
  @entries.retain((number, _) => number != class_number)
  if entry.days is not none or entry.best is not none { @entries[class_number] = entry }
}

pub table Flaw   | message: LogLine {
  damaged        | "is damaged"
  forbidden_term | "holds a term that the rules don't allow"
}

// A checksum comes first, since a changed byte could otherwise pass for another score or class.
pub fn Book.to_bytes(self) -> List<u8> {
  contents = bytes.encode(self)
  concat([crc.crc32(0, contents).be_bytes(), contents])
}

pub fn Book.from_bytes(saved: [u8]) -> Book {
  checksum = saved.be32(0) else fail Flaw.damaged
  if checksum != crc.crc32(0, saved[4..]) { fail Flaw.damaged }
  book = bytes.try_decode<Book>(saved[4..]) else fail Flaw.damaged
  for number, entry in book.entries {
    if entry.days is some(days) {
      _ = diary.replay(class.deal(number), days) catch _ { fail Flaw.forbidden_term }
    }
  }

  book
}
