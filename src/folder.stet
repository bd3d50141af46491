// Saves a set of cards and any answer key in a folder, in place of those that are there.
import io
import ./answers
import ./page

pub data NotOurs { name: Text }
pub data EditedKey {}

// The numbers are padded, so that the files sort in order.
pub fn card_name(number: Int, card_count: Int) -> Text {
  // A later run will know it for a card's name, and so won't leave that card behind.
  claim if number >= 0 { is_card_name(result) }

  "card-{number.zero_pad("{card_count}".size)}.svg"
}

// Reports whether a name is "card-", then digits and nothing else, and then ".svg".
spec fn is_numbered_svg(name: [u8]) -> Bool {
  name.size > 9
    and name[..5] == "card-"
    and name[name.size - 4..] == ".svg"
    and every byte in name[5..name.size - 4] { '0' <= byte <= '9' }
}

fn is_card_name(name: Str) -> Bool {
  claim if result { is_numbered_svg(name) }

  name.strip_prefix("card-")?.strip_suffix(".svg") is some(number) and number.to_u64() is not none
}

fn is_signed(folder: io.Folder, name: Str, signature: [u8]) -> Bool {
  claim never uses files except [files.read]
  claim every contents: List<u8> {
    if succeeds and result and io.holds(folder.name_of(name), contents) {
      contents.starts_with(signature)
    }
  }

  // What was read was a plain file, and not a link to one.
  claim if succeeds and result {
    any io.Folder.stat(_, asked) returned some(found) { asked == name and found.kind == :file }
  }

  if folder.stat(name)?.kind != :file { return false }
  folder.open(name).read_exact(0, signature.size) is some(start) and start == signature
}

// An editor may change a key's line ends, and save it with a byte-order mark, in UTF-8 or UTF-16.
fn has_key_comment(folder: io.Folder) -> Bool {
  comment = answers.signature.trim_end().bytes
  is_signed(folder, answers.file_name, comment)
    or is_signed(folder, answers.file_name, concat(["\u{feff}", comment]))
    or is_signed(folder, answers.file_name, [0xff, 0xfe] + comment.flat_map(byte => [byte, 0]))
    or is_signed(folder, answers.file_name, [0xfe, 0xff] + comment.flat_map(byte => [0, byte]))
}

// What a folder has under the answer key's name.
type AnswersFile = absent | key | edited_key | teachers_own

fn find_answers_file(folder: io.Folder) -> AnswersFile {
  claim if succeeds {
    match result {
      :absent => io.Folder.stat(_, "answers.html") returned none
      :key => is_signed(_, "answers.html", answers.signature) returned true
      :edited_key => has_key_comment returned true
      :teachers_own => is_signed(_, "answers.html", answers.signature) returned false
        and has_key_comment returned false
    }
  }

  if folder.stat(answers.file_name) is none { return :absent }

  // An unedited key has the comment too, so the whole signature has to be looked for first.
  if is_signed(folder, answers.file_name, answers.signature) { return :key }
  if has_key_comment(folder) { :edited_key } else { :teachers_own }
}

// Reports whether an old key has been looked for, and either there was none or it has gone.
spec fn no_old_key_is_left() -> Bool {
  find_answers_file returned :absent
    or find_answers_file returned :teachers_own
    or io.Folder.remove(_, "answers.html", _) returned _
}

// All of the old cards go before any new one is saved. One that was left behind, even by a crash,
// could show a sentence that the teacher has since withdrawn. A key is the first to go and the
// last to be saved, so that it's only ever beside the whole of its own set.
pub fn replace_cards(path: Path, cards: [Text], key: Text? = none) {
  claim io.Folder.open_or_create.calls.size <= 1
  claim before io.Folder.open_or_create(opened) { opened == path }
  claim before io.Folder.remove(_, name, _) {
    if name == "answers.html" {
      is_signed(_, name, answers.signature) returned true
    } else {
      is_numbered_svg(name) and is_signed(_, name, page.signature) returned true
    }
  }

  claim before io.Folder.remove(_, _, _) { io.Folder.save_new never called }
  claim before io.Folder.save_new(_, _, _, _, _) {
    any io.Folder.list_names(_, _) returned listed {
      every name in listed {
        not is_card_name(name) or io.Folder.remove(_, name, _) returned _
      }
    }
  }

  // No card is removed, and nothing is saved, beside an old key, whether or not it was edited.
  claim before io.Folder.remove(_, name, _) { name == "answers.html" or no_old_key_is_left() }
  claim before io.Folder.save_new(_, _, _, _, _) { no_old_key_is_left() }

  // Each card is saved under its own number, and the key only once they all have been.
  claim before io.Folder.save_new(_, name, contents, _, _) {
    if name == "answers.html" {
      key is some(html) and contents == html and every card in cards {
        any io.Folder.save_new(_, _, saved, _, _) returned _ { saved == card }
      }
    } else {
      any at, card in cards { contents == card and name == card_name(at + 1, cards.size) }
    }
  }

  claim if succeeds and key is not none {
    io.Folder.save_new(_, "answers.html", _, _, _) returned _
  }

  claim if succeeds {
    every card in cards {
      any io.Folder.save_new(_, _, contents, _, _) returned _ { contents == card }
    }
  }

  // Nothing is changed if anyone else's file has a card's name.
  claim before io.Folder.remove(_, _, _) { not is_signed(_, _, page.signature) returned false }
  claim before io.Folder.save_new(_, _, _, _, _) {
    not is_signed(_, _, page.signature) returned false
  }

  claim never uses files except [
    files.read,
    io.Folder.open_or_create,
    io.lock,
    io.Folder.remove,
    io.Folder.save_new,
  ]

  folder = io.Folder.open_or_create(path)
  _lock = io.lock("{path}/")
  names = folder.list_names()
  old_names = names.filter(is_card_name)
  for name in old_names {
    if not is_signed(folder, name, page.signature) { fail NotOurs { name } }
  }

  match find_answers_file(folder) {
    :absent => {}
    :key => folder.remove(answers.file_name)
    :edited_key => fail EditedKey {}
    :teachers_own => if key is not none { fail NotOurs { name: answers.file_name } }
  }

  for at, name in old_names {
    invariant every gone in old_names[..at] { io.Folder.remove(_, gone, _) returned _ }

    folder.remove(name)
  }

  for at, card in cards { folder.save_new(card_name(at + 1, cards.size), card) }
  if key is some(html) { folder.save_new(answers.file_name, html) }
}
