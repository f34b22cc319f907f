// The settings that are in force at some place in the merged crontab.
import ./crontab { SourceLine }

// The value is as it was written, apart from the spaces around it.
pub data Setting { name: Text, value: Text }

// They're kept in order of name, so the order that they were set in doesn't matter to `==`.
pub type Settings { pub readonly all: List<Setting> }

pub const no_settings = Settings { all: [] }

pub fn setting_on(line: SourceLine) -> Setting? {
  :setting(name) = line.entry else return none
  (_, value) = line.text.cut('=')
  Setting { name, value: (value else panic("a setting has no value")).trim() }
}

// The settings that are in force below a line, if these are above it.
pub fn Settings.after(self, line: SourceLine) -> Settings {
  claim match setting_on(line) {
    none => result == self
    some(new) => every it: Setting {
      result.all.has(it) == if it.name == new.name { it == new } else { @all.has(it) }
    }
  }

  new = setting_on(line) else return self
  Settings { all: (@all.filter(it => it.name != new.name) + [new]).sorted_by(it => it.name) }
}

// The names that don't have one value in all of these places. Unset differs from any value.
pub fn unlike_names(places: [Settings]) -> List<Text> {
  var counts = Map<Setting, Int>()
  for place in places {
    for setting in place.all { counts.increment(setting) }
  }

  Set.of(counts.filter((_, count) => count < places.size).map((it, _) => it.name)).keys().sorted()
}

// Whether each name has the last value that it was given, and no other name is set.
pub spec fn Settings.are_left_by(self, written: [Setting]) -> Bool {
  every it: Setting {
    @all.has(it) == (written.filter(other => other.name == it.name).last() == some(it))
  }
}
