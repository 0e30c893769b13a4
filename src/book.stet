// The book of gaugings: the totals of finished crossings, and which of them the rating uses.
import ./total { GaugingNumber, Total }

pub const capacity = 1_000

pub data Entry { total: Total, is_used: Bool }

pub type Book {
  pub readonly entries: List<Entry> = [],  // oldest first
  pub readonly last_number: Int = 0,
}
  claim @entries.size == min(@last_number, 1_000)

  // No number is used twice, even once its gauging has gone.
  claim every j in 0..@entries.size {
    every i in 0..j { @entries[i].total.number < @entries[j].total.number }
  }
  claim every entry in @entries { entry.total.number <= @last_number }

pub fn Book.new() -> Book { Book {} }

pub fn Book.used(self) -> List<Total> {
  @entries.filter(entry => entry.is_used).map(entry => entry.total)
}

pub fn Book.add(edit self, take total: Total) {
  require total.number - 1 == @last_number
  claim @has_gained(old self, total)

  if @entries.size == capacity {
    _ = @entries.remove(@entries.find_where(entry => not entry.is_used) else 0)
  }

  @last_number = total.number
  @entries.push(Entry { is_used: total.doubts.is_empty(), total })
}

// This is the book `before` with one more total, which is used if it's good. Nothing else has
// changed, except that a full book has lost one gauging.
pub spec fn Book.has_gained(self, before: Book, total: Total) -> Bool {
  added = [Entry { total, is_used: total.doubts.is_empty() }]
  total.number == before.last_number + 1
    and @last_number == total.number
    and if before.entries.size < 1_000 {
      @entries == before.entries + added
    } else {
      any gone in 0..before.entries.size {
        is_first_to_go(before.entries, gone) and @entries == before.entries.without(gone) + added
      }
    }
}

// It's the oldest unused gauging, or the oldest of all if every one is used.
spec fn is_first_to_go(entries: [Entry], at: Int) -> Bool {
  if entries.all(entry => entry.is_used) {
    at == 0
  } else {
    not entries[at].is_used and entries[..at].all(entry => entry.is_used)
  }
}

// Makes a gauging used or unused. Returns false if the book doesn't hold it.
pub fn Book.mark(edit self, number: GaugingNumber, is_used: Bool) -> Bool {
  claim result == (old @entries).any(entry => entry.total.number == number)
  claim @has_marked(old self, number, is_used)

  at = @entries.find_where(entry => entry.total.number == number) else return false
  @entries[at].is_used = is_used
  true
}

// This book has the same totals as `before`, verdicts and all, and only that gauging is marked.
pub spec fn Book.has_marked(self, before: Book, number: Int, is_used: Bool) -> Bool {
  @last_number == before.last_number
    and @entries.size == before.entries.size
    and every i, was in before.entries {
      @entries[i].total == was.total
        and @entries[i].is_used == if was.total.number == number { is_used } else { was.is_used }
    }
}
