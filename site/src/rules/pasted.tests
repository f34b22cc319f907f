// Whole fleets for generated tests, made of lines whose kind is known beforehand.
import ./builders { Draft, fleet_with }
import ./clock { Offset }
import ./fleet { Fleet }

pub type Kind = copied | job | refused

pub table Line | kind: Kind | text: Str {
  blank        | :copied    | " "
  comment      | :copied    | " # 0 0 * * * retired"
  setting      | :copied    | "PATH = /bin"
  at_boot      | :copied    | "@reboot A=1 start"
  zone         | :refused   | "CRON_TZ = Asia/Tokyo"
  typo         | :refused   | "61 * * * * typo"
  no_command   | :refused   | "@daily"
  daily        | :job       | "\t30 23 * * * A=1  tidy # daily "
  monthly      | :job       | "@monthly bill"
  in_march     | :job       | "0 1 * 3 mon mail"
  never_due    | :job       | "0 1 30 2 * idle"
  leap_sunday  | :job       | "0 1 29 2 */7 rare"
}

pub type Lines = List<Line> where it.size <= 8
pub data Paste { name: Text, offset: Offset, lines: Lines, is_fitted: Bool, has_crlf: Bool }
pub type Pastes = List<Paste> where it.size <= 3

// What should become of the line at `index`. A job below a CRON_TZ is refused.
pub fn Paste.kind_at(self, index: Int) -> Kind {
  kind = @lines[index].kind
  if kind == :job and @lines[..index].has(:zone) { :refused } else { kind }
}

pub fn fleet_of(pastes: [Paste], target: Offset) -> Fleet {
  drafts = pastes.map(paste => Draft {
    name: paste.name,
    offset: paste.offset,
    crontab: paste.lines.map(line => line.text).join(if paste.has_crlf { "\r\n" } else { "\n" }),
    is_fitted: paste.is_fitted,
  })

  fleet_with(drafts, target: target)
}
