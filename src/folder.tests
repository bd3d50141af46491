import file_details
import system { FakeDisk }

with Fs, Disk, FileInfo, FileControl = FakeDisk.new()

test card_name {
  1, 9     => "card-1.svg"
  1, 10    => "card-01.svg"
  10, 10   => "card-10.svg"
  99, 1000 => "card-0099.svg"
}

fn card(words: Str) -> Text { "{page.signature}<svg>{words}</svg>" }

fn put(name: Str, contents: Str) { Fs.write_file("out/{name}", contents) }

fn names() -> List<Text> { io.list_names("out") }

test "an old card is removed, however its number is padded" {
  put(each("card-0.svg", "card-2.svg", "card-01.svg", "card-0012.svg"), card("old"))
  replace_cards("out", [card("new")])
  expect names() == ["card-1.svg"] and io.read_text("out/card-1.svg") == card("new")
}

test "a card that has been renamed is kept" {
  name = each(
    "card-.svg",
    "card.svg",
    "card2.svg",
    "card-2",
    "card-two.svg",
    "card-2a.svg",
    "card--2.svg",
    "card-+2.svg",
    "card-2.5.svg",
    "card-2_0.svg",
    "card- 2.svg",
    "card-2 (1).svg",
    "card-٢.svg",
    "card-2.svg.bak",
    "card-2.svg.svg",
    "card-2.SVG",
    "Card-2.svg",
    "my card-2.svg",
    "card-card-2.svg",
    ".card-2.svg",
    "kept/card-2.svg",
  )
  put(name, card("edited"))
  replace_cards("out", [card("new")])
  expect Fs.files.get("out/{name}") == card("edited").bytes and Fs.files.size == 2
}

fn expect_refusal(name: Str) {
  put("card-1.svg", card("old"))
  put("card-3.svg", card("old"))
  before = copy Fs.files
  expect replace_cards("out", [card("new")]) fails NotOurs { name }
  expect Fs.files == before and names().has(name)
}

test "a file isn't a card unless the whole signature comes first" {
  put("card-2.svg", each("", "<svg/>", " {card("")}", "\u{feff}{card("")}", "<?xml?>\n{card("")}"))
  expect_refusal("card-2.svg")
}

test "a file isn't a card if its signature is cut short or changed anywhere" {
  at = each(0..page.signature.size)
  put("card-2.svg", page.signature[..at] + each("", "~{card("")[at + 1..]}"))
  expect_refusal("card-2.svg")
}

test "a folder isn't a card" {
  io.make_folders("out/card-2.svg")
  expect_refusal("card-2.svg")
}

test "a link isn't a card, even if it leads to one" {
  io.make_folders("out")
  file_details.make_symlink(each("card-1.svg", "nowhere"), "out/card-2.svg")
  expect_refusal("card-2.svg")
}

test "nothing is removed if an old card can't be read" {
  put("card-1.svg", card("old"))
  put("card-2.svg", card("old"))
  Fs.denied = ["out/card-2.svg"]
  expect replace_cards("out", [card("new")]) fails io.Error { reason: :denied, .. }
  expect Fs.files.values() == [card("old").bytes, card("old").bytes]
}

test "a card that doesn't fit on the disk isn't left half saved" {
  Fs.free_bytes = card("one").size + 10
  expect replace_cards("out", [card("one"), card("two")]) fails io.Error { reason: :full, .. }
  expect names() == ["card-1.svg"] and io.read_text("out/card-1.svg") == card("one")
}

// Changing the signature would make every folder of earlier cards be refused.
test "a card from the first version is still known" {
  put(
    "card-2.svg",
    "<!-- Made by Sentence Building Frames. A later run may replace this file. -->\n",
  )
  replace_cards("out", [card("new")])
  expect names() == ["card-1.svg"]
}

fn key(words: Str) -> Text { "{answers.signature}<p>{words}</p>" }

test "an old key goes with the old cards, whether or not there's a new one" {
  replace_cards("out", [card("old")], key("old"))
  replace_cards("out", [card("new")], key("new"))
  expect io.read_text("out/answers.html") == key("new")
  replace_cards("out", [card("newer")])
  expect names() == ["card-1.svg"]
}

test "anything else named answers.html stops a new key, and is otherwise left alone" {
  put("kept.html", key("renamed"))
  match each(0..3) {
    0 => put("answers.html", each("", "<p>Mine</p>", " {key("")}", card("renamed")))
    1 => io.make_folders("out/answers.html")
    else => file_details.make_symlink(each("kept.html", "nowhere"), "out/answers.html")
  }

  replace_cards("out", [card("old")])
  before = copy Fs.files
  expect replace_cards("out", [card("new")], key("new")) fails NotOurs { name: "answers.html" }
  expect Fs.files == before and names() == ["answers.html", "card-1.svg", "kept.html"]
}

test "an old key stays with its cards if something else has a card's name" {
  put("answers.html", key("old"))
  put("card-2.svg", key("renamed"))
  expect_refusal("card-2.svg")
}

test "nothing is changed if answers.html can't be read, since it may be an old key" {
  replace_cards("out", [card("old")], key("old"))
  Fs.denied = ["out/answers.html"]
  expect replace_cards("out", [card("new")]) fails io.Error { reason: :denied, .. }
  expect Fs.files.values() == [card("old").bytes, key("old").bytes]
}

// Changing the signature would leave every earlier key beside new cards.
test "a key from the first version is still known" {
  put(
    "answers.html",
    "<!-- An answer key made by Sentence Building Frames. A later run may remove this file. -->\n",
  )
  replace_cards("out", [card("new")])
  expect names() == ["card-1.svg"]
}

type Encoding = utf8 | marked_utf8 | utf16_little | utf16_big

// The text has to be ASCII.
fn encoded(text: Str, encoding: Encoding) -> List<u8> {
  if encoding is :utf8 { return copy text.bytes }
  if encoding is :marked_utf8 { return concat(["\u{feff}", text]) }
  var bytes = List<u8>()
  for char in "\u{feff}{text}".chars {
    if encoding is :utf16_big {
      bytes.put_be16(u16(Int(char)))
    } else {
      bytes.put_le16(u16(Int(char)))
    }
  }

  bytes
}

test "however it was saved, a key that begins with its comment isn't left beside new cards" {
  rest = each("", "\n", "\r", "\r\n", " \n", "\r\r\n") + each("", "<p>old</p>")
  saved = encoded(answers.signature.trim() + rest, each(Encoding.all))
  replace_cards("out", [card("old"), card("old")])
  Fs.files["out/answers.html"] = saved
  before = copy Fs.files

  var is_stopped = false
  replace_cards("out", [card("new")], each(none, key("new"))) catch _ { is_stopped = true }
  if saved.starts_with(answers.signature) {
    expect not is_stopped and Fs.files.get("out/answers.html") != saved
  } else {
    expect is_stopped and Fs.files == before
  }
}

test "a key that has lost any of its comment is the teacher's own file" {
  comment = answers.signature.trim()
  at = each(0, comment.size / 2, comment.size - 1)
  saved = encoded(comment[..at] + each("", "{comment[at + 1..]}\r\n<p>old</p>"), each(Encoding.all))
  io.make_folders("out")
  Fs.files["out/answers.html"] = saved
  replace_cards("out", [card("new")])
  expect names() == ["answers.html", "card-1.svg"] and Fs.files.get("out/answers.html") == saved
}
