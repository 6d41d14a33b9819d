test "a name has one spelling" {
  expect lab_named(each("tübitak ume", " TÜBITAK UME ", "Tu\u{308}bitak Ume")) == "TÜBITAK UME"
}

test "a name as it's printed names the same laboratory" (typed: Label) {
  expect lab_named(lab_named(typed)) == lab_named(typed)
}

test "a printed name with a dotless i or a sharp s names the same laboratory" {
  printed = lab_named(each("Işık", "İpek", "Meßamt", "ΐ"))
  expect lab_named(printed) == printed
}
