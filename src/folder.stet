// Saves a set of cards in a folder, in place of the set that's there.
import io
import ./page

pub data NotACard { name: Text }

// The numbers are padded, so that the files sort in order.
pub fn card_name(number: Int, card_count: Int) -> Text {
  "card-{number.zero_pad("{card_count}".size)}.svg"
}

fn is_card_name(name: Str) -> Bool {
  name.strip_prefix("card-")?.strip_suffix(".svg") is some(number) and number.to_u64() is not none
}

fn is_our_card(folder: io.Folder, name: Str) -> Bool {
  if folder.stat(name)?.kind != :file { return false }
  folder.open(name).read_exact(0, page.signature.size) is some(start) and start == page.signature
}

// All of the old cards go before any new one is saved. One that was left behind, even by a crash,
// could show a sentence that the teacher has since withdrawn.
pub fn replace_cards(path: Path, cards: [Text]) {
  claim before io.Folder.remove(_, name, _) { is_our_card(_, name) returned true }
  claim before io.Folder.remove(_, _, _) { io.Folder.save_new never called }
  claim never uses files except [
    files.read,
    io.Folder.open_or_create,
    io.lock,
    io.Folder.remove,
    io.Folder.save_new,
  ]

  folder = io.Folder.open_or_create(path)
  _lock = io.lock("{path}/")
  old_names = folder.list_names().filter(is_card_name)
  for name in old_names {
    if not is_our_card(folder, name) { fail NotACard { name } }
  }

  for name in old_names { folder.remove(name) }
  for at, card in cards { folder.save_new(card_name(at + 1, cards.size), card) }
}
