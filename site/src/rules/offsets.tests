import time
import tzdata
import zone
import ./clock { offset_text }

// The places that don't have a zone of their own name, each with the city whose zone it's in.
table city_for(place: Str) -> Str? {
  "Baker Island"        => "GMT+12"
  "Beijing"             => "Shanghai"
  "Fernando de Noronha" => "Noronha"
  "LA"                  => "Los_Angeles"
  "Mumbai"              => "Kolkata"
  "São Paulo"           => "Sao_Paulo"
  "St. John's"          => "St_Johns"
  else                  => none
}

fn zone_name(place: Str) -> Text {
  city = city_for(place) else place.replace(" ", "_")
  tzdata.names().first_where(name => name.ends_with("/{city}")) else panic("no zone for {place}")
}

// A zone's offsets in January and July. Its clocks go forward for summer, so winter's is first.
fn offsets_in(name: Str) -> List<Int> {
  loaded = tzdata.load(name) else panic("no such zone")
  [1, 7]
    .map(month => {
      date = time.Date.of(2026, month, 15) else panic("no such date")
      loaded.offset_at(date.start_of_day()).seconds / 60
    })
    .sorted()
}

test "each place has the offset that the tz database gives it" {
  for named in named_offsets {
    for label in named.places.split_text(", ") {
      (place, season) = label.cut_text(" in ")
      offsets = offsets_in(zone_name(place))
      expected: List<Int> = match season {
        some("winter") => [offsets[0]]
        some("summer") => [offsets[1]]
        else => offsets  // A place with no season has to keep one clock all year.
      }

      expect (label, Set.of(expected)) == (label, Set.of([Int(named.offset)]))
    }
  }
}

test "the list has every offset that the world uses, once each and in order" {
  used = Set.of(tzdata.names().flat_map(name => offsets_in(name)))
  expect named_offsets.map(named => Int(named.offset)) == used.keys().sorted()
}

test "every offset is written as the time library writes it" {
  for offset in -720..=840 {
    written = zone.Offset { seconds: offset * 60, name: "" }.format("UTC%:z", Clock.now())
    expect offset_text(offset) == if offset == 0 { "UTC" } else { written }
  }
}
