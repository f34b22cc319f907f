// The offsets that the world's clocks use, each with somewhere to know it by.
import ./clock { Offset }

pub data NamedOffset { key offset: Offset, places: Str }

fn at(offset: Offset, places: Str) -> NamedOffset { NamedOffset { offset, places } }

pub const named_offsets = [
  at(-720, "Baker Island"),
  at(-660, "Pago Pago"),
  at(-600, "Honolulu"),
  at(-570, "Marquesas"),
  at(-540, "Anchorage in winter"),
  at(-480, "Los Angeles in winter"),
  at(-420, "Phoenix, LA in summer"),
  at(-360, "Chicago in winter"),
  at(-300, "New York in winter"),
  at(-240, "New York in summer"),
  at(-210, "St. John's in winter"),
  at(-180, "São Paulo"),
  at(-150, "St. John's in summer"),
  at(-120, "Fernando de Noronha"),
  at(-60, "Cape Verde"),
  at(0, "London in winter"),
  at(60, "Lagos, Berlin in winter"),
  at(120, "Berlin in summer"),
  at(180, "Istanbul, Nairobi"),
  at(210, "Tehran"),
  at(240, "Dubai"),
  at(270, "Kabul"),
  at(300, "Karachi"),
  at(330, "Mumbai"),
  at(345, "Kathmandu"),
  at(360, "Dhaka"),
  at(390, "Yangon"),
  at(420, "Bangkok, Jakarta"),
  at(480, "Singapore, Beijing"),
  at(525, "Eucla"),
  at(540, "Tokyo, Seoul"),
  at(570, "Darwin"),
  at(600, "Sydney in winter"),
  at(630, "Adelaide in summer"),
  at(660, "Sydney in summer"),
  at(720, "Auckland in winter"),
  at(765, "Chatham in winter"),
  at(780, "Auckland in summer"),
  at(825, "Chatham in summer"),
  at(840, "Kiritimati"),
]
