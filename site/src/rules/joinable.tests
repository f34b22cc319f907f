// Fleets for the tests of joining.
import random
import ./builders { City, cities }
import ./fleet { Fleet }

pub fn joining(crontabs: [(City, Str)], run_once: [Text] = []) -> Fleet {
  Fleet { ..cities(crontabs), is_joining: true, run_once }
}

// `is_fit` says whether it has runs, and doesn't need both a date and a weekday.
pub table Timing | text: Str         | is_fit: Bool {
  noon           | "0 12 * * *"      | true
  early          | "0 3 * * *"       | true
  half_past      | "30 8,17 * * *"   | true
  working        | "0 12 * * 1-5"    | true
  weekend        | "0 3,12 * * 0,6"  | true
  thirteenth     | "0 12 13 * *"     | true
  either         | "0 3 13,20 * fri" | true
  leap_day       | "0 12 29 2 *"     | true
  monthly        | "0 1 1 * *"       | true
  in_march       | "0 1 * 3 1"       | true
  never_due      | "0 12 30 2 *"     | false
  odd_mondays    | "0 12 */2 * 1"    | false
}

const other_lines = ["A=1", "A = 1", "A=2", "B=", "@reboot x", "# Note", "61 * * * * x"]

// It has few commands and settings, so that most of its jobs are in groups.
pub fn crowded_fleet(seed: u32) -> Fleet {
  var rng = random.new(seed)
  crontabs = List.filled_by(3, _ => {
    lines = List.filled_by(4, _ => match rng.below(7) {
      0 => Text(other_lines[rng.below(other_lines.size)])
      1 => "{Timing.all[rng.below(Timing.all.size)].text} y"
      else => "{Timing.all[rng.below(Timing.all.size)].text} x"
    })

    (City.all[rng.below(City.all.size)], lines.join("\n"))
  })

  joining(
    crontabs.map(it => (it.0, it.1[..])),
    run_once: if rng.below(2) == 0 { ["x"] } else { [] },
  )
}
