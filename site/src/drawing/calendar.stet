// The grid of weeks. Each row starts with the week of a birthday, so it has 52 weeks or 53.
import ../rules/timeline { Timeline }
import ../rules/weeks
import ./layout { AgeMark, Layout, Point }

const columns = 53
pub const age_margin = 26

pub fn arrange(timeline: Timeline, width: Int) -> Layout {
  claim result.spots.size == timeline.lived

  pitch = pitch_for(width)
  big_age = weeks.next_big_age(timeline.life.birth, timeline.today)
  ahead = max(timeline.birthday_week(big_age) + 1 - timeline.lived, 0)
  Layout {
    pitch,
    height: (big_age + 1) * pitch,
    spots: List.filled_by(timeline.lived, week => spot(timeline, week, pitch)),
    weeks_ahead: List.filled_by(ahead, i => spot(timeline, timeline.lived + i, pitch)),
    ages: List.filled_by(big_age / 5 + 1, i => AgeMark { age: 5 * i, y: 5 * i * pitch }),
  }
}

fn pitch_for(width: Int) -> Int { ((width - age_margin) / columns).clamp(4, 12) }

fn spot(timeline: Timeline, week: Int, pitch: Int) -> Point {
  age = timeline.age_in(week)
  Point { x: age_margin + (week - timeline.birthday_week(age)) * pitch, y: age * pitch }
}
