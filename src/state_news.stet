// The news of each order, which is queued until its caller takes it.
part of state

const news_added = tasks.Notify.new()

// Each order ends with one piece of news, and only `progress` comes before that.
pub type News = progress(Sounding) | sounded(Sounding) | gauged(Gauging, Total) | stopped

fn State.tell(edit self, edit tx: Tx, take news: News) {
  order = @job?.order else return
  @news.at_to_edit(order).push(news)
  tx.wake_all(news_for(order))
}

pub fn news_for(order: OrderId) -> tasks.Notify { news_added.derive(order) }

pub fn State.has_news(self, order: OrderId) -> Bool { not @news.at(order).is_empty() }

pub fn State.take_news(edit self, order: OrderId) -> List<News> {
  // A caller gets all of its own news, in order and once, and nothing else changes.
  claim identical(result[..], (old self).unread(order)) and @unread(order).is_empty()
  claim keeps_other_news(old self, self, order) and identical(@job, old @job)

  replace(edit @news.at_to_edit(order), [])
}

// The news that a caller has yet to be sent.
spec fn State.unread(self, order: OrderId) -> [News] { @news.get(order) else [] }

spec fn keeps_other_news(before: State, after: State, order: OrderId) -> Bool {
  every other: OrderId {
    other == order or identical(after.news.get(other), before.news.get(other))
  }
}

// The job that was doing `work` is now `job`, and its caller's news has gone from `was` to `now`.
// One piece is added if it took a sounding or ended, and otherwise none.
spec fn is_told(work: Work, job: Job?, was: [News], now: [News]) -> Bool {
  if identical(now, was) {
    job is some(going) and taken(going.work) == taken(work)
  } else {
    now.size == was.size + 1 and identical(now[..was.size], was) and match now[was.size] {
      :progress(sounding) => job is some(going)
        and is_permutation(taken(going.work), taken(work) + [sounding])
        and work is :crossing(crossing)
        and crossing.sounder is some(sounder)
        and sounder.ends_in(sounding)
      :sounded(sounding) => job is none and work is :sounding(sounder) and sounder.ends_in(sounding)
      :gauged(gauging, total) => job is none
        and work is :crossing(crossing)
        and crossing.ends_in(gauging)
        and total.sums_up(gauging)
      :stopped => job is none
    }
  }
}

spec fn taken(work: Work) -> [Sounding] {
  if work is :crossing(crossing) { crossing.soundings } else { [] }
}
