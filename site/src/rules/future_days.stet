// The days that have bleeding or spotting but haven't come, since the device's date has gone back.
import ./days { Day }
import ./journal { Facts }

pub data FutureDays { latest: Day, others: Int }

pub fn find_future_days(facts: Facts, today: Day) -> FutureDays? {
  claim (result is none) == every day: Day { day <= today or facts.flow_on(day) == :dry }
  claim if result is some(found) {
    found.latest > today
      and facts.flow_on(found.latest) != :dry
      and every day: Day { day <= found.latest or facts.flow_on(day) == :dry }
  }

  claim if result is some(found) {
    found.others + 1 == facts.flows.keys().count(day => day > today and facts.flow_on(day) != :dry)
  }

  marked = facts.flows.keys().filter(day => day > today and facts.flows[day] != :dry)
  FutureDays { latest: try marked.max(), others: marked.size - 1 }
}
