import ./figures { stair }

fn suspects_in(steps: Str) -> Text {
  path = stair(steps)
  suspects(path, parts.seams(path)[0]).map(flaw => flaw.name).join(" ")
}

test suspects_in {
  "3 2 1 2 3"         => ""
  "1 1 2 4 2 1 1"     => ""
  "4 1 1 4"           => ""
  "3v 1 1 1 5v"       => ""
  "2 3 2 3 2 3 2 1 1" => "wobble"
  "3 3 1 3 3"         => "wobble reversal"
  "3 1 3"             => "wobble reversal"
  "4 3 2 3 2 1 1"     => "wobble reversal"
}
