// How a port's long name is shown, on each part of the screen.
import ./desk { Columns, Desk, down, escape }

// Returns a console of this width, with one frame for each port.
fn desk_with_ports(names: [Str], columns: Int) -> Desk {
  var desk = Desk.new(names.map(name => "0 {name} crc").join("\n"))
  desk.session.resize((columns, 24))
  desk
}

fn listed_names(edit desk: Desk, count: Size) -> List<Text> {
  rows = desk.render().text().lines()[3..3 + count]
  rows.map(row => Text(row.trim_prefix("│").cut(' ').0))
}

test "the list of ports cuts out the middle of a name that doesn't fit" {
  names: List<Str> = [
    "core-sw1:GigabitEthernet1/0/7",
    "core-sw2:GigabitEthernet1/0/7",
    "eth0",
    "TenGigabitEthernet1/0/11",
    "TenGigabitEthernet1/0/12",
  ]

  var desk = desk_with_ports(names, 80)
  expect listed_names(edit desk, 5)
    == ["core-sw1…et1/0/7", "core-sw2…et1/0/7", "eth0", "TenGigab…t1/0/11", "TenGigab…t1/0/12"]

  desk.session.resize((120, 24))
  expect listed_names(edit desk, 5) == names.map(name => Text(name))
}

const eleven = "dist-ldn-floor3-sw01.example.net:TenGigabitEthernet1/0/11"
const twelve = "dist-ldn-floor3-sw01.example.net:TenGigabitEthernet1/0/12"

test "the selected port's whole name is on the screen, though its title is cut" {
  var desk = desk_with_ports([eleven, twelve], 80)
  desk.press(each("", "\r"))
  expect desk.shows(eleven) and not desk.shows(twelve)
  desk.press("n")
  expect desk.shows(twelve) and not desk.shows(eleven)
  expect desk.shows("Episodes of dist-ldn-floor3-sw…bitEthernet1/0/12 ")
}

test "a jump searches whole names, and shows how its matches end" {
  var desk = desk_with_ports([eleven, twelve], 80)
  desk.press(each("/dist", "/floor3", "/example"))
  expect desk.shows("│ dist-ldn-floor3-sw01.e…nGigabitEthernet1/0/11 ")
  expect desk.shows("│ dist-ldn-floor3-sw01.e…nGigabitEthernet1/0/12 ")
  desk.press("{down}\r")
  expect desk.app.selection?.port_name == twelve
}

test "the removal dialog shows a long name whole" {
  var desk = desk_with_ports([eleven, twelve], 80)
  desk.press("nd")
  in_dialog = desk.render().text().lines().filter_map(line => line.split_text("│ ").get(2))
  expect in_dialog.map(row => row.trim()).join("").contains(twelve)
}

test "the box and a long note leave a long name in sight" {
  var desk = Desk.new("0 {eleven} crc\nnoon")
  desk.session.resize(each((80, 24), (80, 14), (80, 8)))
  desk.press("\re{"word ".repeat(50)}\re")
  expect desk.shows("Explain") and desk.shows(eleven) and desk.shows("Skipped 1")
}

test "names stay readable as the list scrolls and its counts grow" {
  names = List.filled_by(30, row => "p{row + 10}{if row % 3 == 0 { "" } else { eleven }}")
  var desk = Desk.new("noon\n{names.map(name => "0 {name} crc").join("\n")}")
  desk.session.resize(each((80, 14), (80, 8)))
  for row, name in names {
    listed = if row % 3 == 0 { name } else { "{name[..8]}…t1/0/11" }
    expect desk.selected() == "{listed} 1 0" and desk.shows(name) and desk.shows("Skipped 1")
    desk.press(down)
  }

  desk.receive(List.filled_by(999, row => "{2000 + row * 2000} {names[29]} crc").join("\n"))
  expect desk.selected() == "p39dist…t1/0/11 1,000 0"
}

// Each of these is one character to a reader.
table Letter | text: Str            | shown: Str           | width: Int {
  narrow     | "x"                  | "x"                  | 1
  digit      | "7"                  | "7"                  | 1
  accented   | "e\u{301}"           | "e\u{301}"           | 1
  wide       | "港"                 | "港"                 | 2
  flag       | "\u{1f1ec}\u{1f1e7}" | "\u{1f1ec}\u{1f1e7}" | 2
  control    | "\x07"               | "?"                  | 1
}

type Letters = List<Letter> where 1 <= it.size <= 12
type Repeats = Int where 1 <= it <= 12

fn width_of(letters: [Letter]) -> Int { letters.sum(letter => letter.width) }

// Returns the name if it fits, and otherwise as much of each end as fits in half of the room.
fn as_shown(name: [Letter], room: Int) -> Text {
  shown = name.map(letter => letter.shown)
  if width_of(name) <= room { return shown.join("") }
  counts = List.filled_by(name.size, index => index + 1)
  start = counts.count(count => 2 * width_of(name.first_items(count)) <= room)
  end = counts.count(count => 2 * width_of(name.last_items(count)) <= room - 1)
  "{shown.first_items(start).join("")}…{shown.last_items(end).join("")}"
}

test "any name is whole or has its middle cut out, wherever it's shown" (
  start: Letters,
  repeats: Repeats,
  end: Letters,
  columns: Columns,
) {
  set_time_limit(120s)
  name = List.filled(repeats, start).flat_map(letters => letters) + end
  var desk = desk_with_ports([name.map(letter => letter.text).join("")], columns)

  // The column titles and the borders show how much room there is.
  titles = desk.render().text().lines()[2].split_text("│").list()
  in_list = titles[1].cut_text(" Open").0.char_count()
  in_title = titles[3].char_count() - " Episodes of  ".size
  expect listed_names(edit desk, 1) == [as_shown(name, in_list)]
  expect desk.shows("╭ Episodes of {as_shown(name, in_title)} ")
  expect desk.shows(as_shown(name, columns))

  desk.press("/")
  expect desk.shows("│ {as_shown(name, min(columns, 50) - 5)} ")

  desk.press(escape)
  desk.press("\r\r")
  expect desk.shows("╭ Episode of {as_shown(name, columns - "╭ Episode of  ╮".char_count())} ")
  expect desk.shows(as_shown(name, columns))
}
