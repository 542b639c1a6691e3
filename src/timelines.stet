// What happened to one person or one recording, in order.
import ./passages { Time }

pub data Step<Action> { at: Time, action: Action }

// Nothing is known about the time from `until` on, so nobody is taken to be present then.
pub data Timeline<Action> { steps: List<Step<Action>>, until: Time }
  where (every i in 1..steps.size { steps[i - 1].at <= steps[i].at })
    and every step in steps { step.at <= until }

// When the step at `index` stops being the latest news.
pub fn Timeline.end_of(self, index: Int) -> Time {
  require 0 <= index < @steps.size

  if index + 1 < @steps.size { @steps[index + 1].at } else { @until }
}
