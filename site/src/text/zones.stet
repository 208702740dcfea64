// The house's time zone. Once the readings are read, every time is on the house's clock.
import text_search
import tzdata
import zone { Zone }
import ../rules/clock { Span, day }

const names = tzdata.names()

// The shortest come first, so a whole name isn't passed over for another that contains it.
pub fn names_like(typed: Str) -> List<Text> {
  wanted = typed.trim().replace(" ", "_")
  names.filter(name => text_search.contains(name, wanted)).sorted_by(name => name.size)
}

pub fn wall_time(house: Zone, moment: Moment) -> Int {
  shown = house.to_local(moment)
  shown.date.at(shown.time).seconds()
}

// The stretches that the house's clock runs through twice, in or around a span of it.
pub fn repeats_near(house: Zone, span: Span) -> List<Span> {
  var repeats = List<Span>(), now = Moment.from_seconds(span.start - day)
  while house.next_change(now) is some(change) and change.seconds() < span.end + day {
    (before, after) = (house.offset_at(now).seconds, house.offset_at(change).seconds)
    if after < before {
      repeats.push(Span { start: change.seconds() + after, end: change.seconds() + before })
    }

    now = change
  }

  repeats
}
