import ./doctor { Settings }
import ./sketches { lock_at, sprite }

fn copy_of(rows: Str, locks: [Lock] = []) -> Text {
  chart = doctor.examine(sprite(rows, locks), Settings {})
  cleaned(rows.replace("/", "\n"), chart).utf8_lossy().replace("\n", "/")
}

test "a moved pixel keeps its color, and leaves the color around it" {
  expect copy_of("aaaaaaaaaaa/kkkkkakkkkk/gggggbggggg/ggggggggggg")
    == "aaaaaaaaaaa/kkkkkbkkkkk/ggggggggggg/ggggggggggg"
  expect copy_of("kkk..kkk/###kb###") == "kkkkbkkk/########"
}

test "an erased corner takes the color outside it" {
  expect copy_of("kkkkhhhh/gggbbhhh/gggggkkk") == "kkkhhhhh/gggbbhhh/gggggkkk"
}

test "a new blank is a dot if the image has any, or else a space" {
  expect copy_of("kkkk kkkk/    b/.") == "kkkkbkkkk/    ./."
  expect copy_of("kkkk kkkk/    b") == "kkkkbkkkk/     "
}

test "locked ink keeps its own character" {
  expect copy_of("kkb@.kkkk/gggggggggg/kkkk.kkkk/....b", [lock_at(2, 0), lock_at(4, 3)])
    == "kkb@.kkkk/gggggggggg/kkkk.kkkk/....b"
}
