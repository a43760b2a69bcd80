// How often a request's watchers are told of its progress. Devices decide how often that changes,
// so one that chatters could otherwise bury an operator's other shutoffs under its news.
import rate_limit { Bucket, BucketLimit }

// The burst is more than a working valve needs, and a meter is only asked once a second.
const limit = BucketLimit { n: 1, per: 1s, burst: 20 }

pub type Pace { turns: Bucket, has_news: Bool = false }

pub fn Pace.new(now: MonotonicTime) -> Pace { Pace { turns: Bucket.full(limit, now) } }

// Whether news that was held back may now be told.
pub fn Pace.is_due(self, now: MonotonicTime) -> Bool {
  @has_news and @turns.remaining(limit, now) > 0
}

// Returns true if the watchers should be told now. Otherwise any news waits until `is_due`.
pub fn Pace.take_turn(edit self, is_news: Bool, now: MonotonicTime) -> Bool {
  if not is_news and not @has_news { return false }
  is_allowed = @turns.try_take(limit, now) is :allowed
  @has_news = not is_allowed
  is_allowed
}
