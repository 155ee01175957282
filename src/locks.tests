import ./sketches { drawing }

fn locked_cells(text: Str) -> Text {
  lock = Lock.read(text) else return "malformed"
  drawing(List.filled_by(25, at => Point { x: at % 5, y: at / 5 }).filter(cell => lock.has(cell)))
}

test locked_cells {
  "2,1"                    => "/..#"
  "1,0,3,1"                => ".###/.###"
  "3,1,1,0"                => ".###/.###"
  "1,1,3,0"                => ".###/.###"
  "3,0,1,1"                => ".###/.###"
  ""                       => "malformed"
  "1"                      => "malformed"
  "1,"                     => "malformed"
  "1,2,"                   => "malformed"
  "1,2,3"                  => "malformed"
  "1,2,3,4,5"              => "malformed"
  "1,x,2"                  => "malformed"
  "1, 2"                   => "malformed"
  "1.5,2"                  => "malformed"
  "+1,2"                   => "malformed"
  "99999999999999999999,2" => "malformed"
}
