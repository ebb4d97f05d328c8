import browser
import json
import ./rules/film { Film }
import ./rules/saving

pub fn download(outline: Film) {
  Files.download(File([json.pretty(saving.write(outline))], "{outline.name()}.json"))
}
