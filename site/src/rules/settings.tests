import ./builders { cities, report_for }

// The names whose values differ between the jobs of two servers.
fn unlike(first: Str, second: Str) -> Text {
  fleet = cities([(:london, first), (:london, second)])
  [a, b] = report_for(fleet).jobs() else panic("there aren't two jobs")
  names = unlike_names([a.settings, b.settings])
  if names.is_empty() != (a.settings == b.settings) { panic("== disagrees") }
  names.join(" ")
}

test unlike {
  "A=1\n@daily x", "@daily x"                               => ""
  "A=1\n@daily x\nA=2", "@daily x"                          => "A"
  "A=1\nB=2\n@daily x", "B=3\nA=4\nB=2\nA=1\n@daily x"      => ""
  "A=1\r\n@daily x", " 'A' =\t1 \n@daily x"                 => ""
  "A=1\n@daily x", "A='1'\n@daily x"                        => "A"
  "A=1 2\n@daily x", "A=1  2\n@daily x"                     => "A"
  "A=b=1\n@daily x", "A=b=2\n@daily x"                      => "A"
  "@daily x", "B=\nA=\n@daily x"                            => "A B"
  "a=1\n@daily x", "A=1\n@daily x"                          => "A"
  "@daily x\n# A=1\n@reboot A=1 y\nCRON_TZ=UTC", "@daily x" => ""
}
