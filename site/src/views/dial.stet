// The current cycle as a ring that runs clockwise from the top, with a dot for each day.
import ../rules/days { Span }

const radius = 84.0

// The ring is left open at the top, so that its two ends can be told apart.
const opening_radians = 0.4
const full_turn = 6.283185307179586

// More dots than this would run together.
const most_dots = 70

pub view Dial(period: Span, window: Span?, today: Int) {
  live whole = Span {
    first: period.first,
    last: max(max(today, window?.last else period.last), period.first + 1),
  }

  live cycle_day = today - period.first + 1

  <svg
    class="dial"
    viewBox="-100 -100 200 200"
    role="img"
    aria-label="Day {@cycle_day} of this cycle"
  >
    <path class="track" d={arc(@whole, @whole)}/>
    <path class="bled" d={arc(period, @whole)}/>
    if window is some(likely) { <path class="likely" d={arc(likely, @whole)}/> }
    if @whole.length() <= most_dots {
      for day in @whole.first..=@whole.last {
        (x, y) = point(day, @whole)
        <circle
          class="dot"
          class.past={day < today}
          class.on-color={period.has(day) or window?.has(day) == true}
          cx={x}
          cy={y}
          r="1.8"
        />
      }
    }
    (today_x, today_y) = point(today, @whole)
    <circle class="now" cx={today_x} cy={today_y} r="9"/>
    <text class="caption" y="-24">"Cycle day"</text>
    <text class="count" y="26">"{@cycle_day}"</text>
  </svg>
}

// Stands in for the dial until there's a period to count from.
pub view EmptyDial() {
  whole = Span { first: 1, last: 30 }

  <svg class="dial" viewBox="-100 -100 200 200" aria-hidden="true">
    <path class="track" d={arc(whole, whole)}/>
    <path class="bled" d={arc(Span { first: 1, last: 5 }, whole)}/>
    <path class="likely" d={arc(Span { first: 25, last: 30 }, whole)}/>
    <text class="caption" y="-24">"Cycle day"</text>
    <text class="count" y="26">"?"</text>
  </svg>
}

fn angle(day: Int, whole: Span) -> F64 {
  fraction = F64(day - whole.first) / F64(whole.last - whole.first)
  opening_radians / 2.0 + fraction * (full_turn - opening_radians)
}

fn point(day: Int, whole: Span) -> (Text, Text) {
  turned = angle(day, whole)
  ((radius * turned.sin()).to_fixed(1), (-radius * turned.cos()).to_fixed(1))
}

fn arc(part: Span, whole: Span) -> Text {
  (from, to) = (point(part.first, whole), point(part.last, whole))
  is_large = angle(part.last, whole) - angle(part.first, whole) > full_turn / 2.0
  "M {from.0} {from.1} A {radius} {radius} 0 {if is_large { 1 } else { 0 }} 1 {to.0} {to.1}"
}
