import ./outlines { sketched }

test "a film reads back as it was written" {
  var outline = sketched("aB,|c")
  outline.acts[0].sequences[0].scenes[1].reveals = ["“quoted”, and \"quoted\""]
  expect parse(write(outline)) == outline
}

test "text that isn't a sound film is refused" {
  var twice = sketched("a")
  twice.acts[0].sequences[0].scenes[0].relies_on = ["x", "x"]
  expect parse(write(twice)) is none
  expect parse(write(sketched("a|a"))) is none
  expect parse(write(sketched("a")).replace(":60", ":-60")) is none
  expect parse(each("", `{}`, `{"title": "Shopping"}`)) is none
}
