import ./helpers { total_at }

fn Book.gauge(edit self, is_doubtful: Bool = false) {
  @add(Total { ..total_at(5_000, 1_000, is_doubtful), number: @last_number + 1 })
}

fn Book.numbers(self) -> List<Int> { @entries.map(entry => entry.total.number) }

fn up_to(last: Int, except: [Int]) -> List<Int> {
  List.filled_by(last, i => i + 1).filter(number => not except.has(number))
}

test "a good gauging starts as used, and a doubtful one as unused" {
  var book = Book()
  book.gauge()
  book.gauge(is_doubtful: true)
  expect book.entries.map(entry => entry.is_used) == [true, false]
}

test "a full book loses its unused gaugings first, and then its oldest" {
  var book = Book()
  for number in 1..=1_000 { book.gauge(is_doubtful: number is 500 | 1_000) }
  expect book.numbers() == up_to(1_000, [])

  book.gauge()
  expect book.numbers() == up_to(1_001, [500])
  book.gauge()
  expect book.numbers() == up_to(1_002, [500, 1_000])
  book.gauge()
  expect book.numbers() == up_to(1_003, [1, 500, 1_000])
}
