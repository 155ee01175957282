import ./sketches { sketch }

fn role_of_center(rows: Str) -> Role { role(sketch(rows).ink, Point { x: 1, y: 1 }) }

test role_of_center {
  ".../.#./..." => :dot
  "#../.#./..." => :endpoint
  "##./.#./..." => :endpoint
  "#../.##/..." => :middle
  ".../##./.##" => :middle
  ".../###/.#." => :junction(3)
  "#.#/.#./.#." => :junction(3)
  "#.#/.#./#.#" => :junction(4)
  "##./##./..#" => :solid
}
