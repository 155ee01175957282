import ./sketches { sprite }

// Returns the color that's left at (1,1), when the ink has become that of `cleaned`.
fn winner(drawn: Str, cleaned: Str) -> Char {
  Char(color_left(sprite(drawn), sprite(cleaned).ink, Point { x: 1, y: 1 }))
}

test winner {
  // The commonest wins, and corners have no vote.
  "aaa/gkh/aha", ""     => 'h'
  // A tie goes to the first of above, left, right and below.
  ".a./gkh/.r.", ""     => 'a'
  ".a./gkg/.a.", ""     => 'a'
  ".k./gkh/.r.", ""     => 'g'
  ".k./bkh/.r.", ""     => 'h'
  ".k./bk@/.r.", ""     => 'r'
  // A cell that ink has moved to has no vote.
  ".a./gkg/.a.", ".k"   => 'g'
  // A dot, a space and the end of a short row are one color.
  ".a./.k /.g.", ""     => '.'
  ".a./gk/.", ""        => '.'
  // Cells outside the picture have no vote.
  ".k/gk", ""           => 'g'
  ".k/gk/", ""          => 'g'
  ".k/kk", ""           => '.'
  "aka/kkk/aga", "//.k" => '.'
}
