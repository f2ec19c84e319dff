// Jumping to a port with /.
import ./desk { Desk, down, escape }

const switch = """
  0 core-Gi1/0/1 crc
  0 edge-Gi1/0/7 crc
  0 edge-Gi1/0/17 crc
  0 uplink-qsfp crc
  """

test "/ jumps to a port by part of its name" {
  var desk = Desk.new(switch)
  (typed, name) = each(("qsfp", "uplink-qsfp"), ("ed017", "edge-Gi1/0/17"), ("0/7", "edge-Gi1/0/7"))
  desk.press("/{typed}\r")
  expect desk.selected() == "{name} 1 0" and not desk.session.has_quit()
}

test "a port's whole name goes to that port, though another differs only in case or accents" {
  var desk = Desk.new("0 Eth1/1 crc\n0 eth1/1 crc\n0 e1 crc\n0 é1 crc")
  name = each("Eth1/1", "eth1/1", "e1", "é1")
  desk.press("/{name}\r")
  expect desk.selected() == "{name} 1 0"
}

test "a jump ignores accents, and case unless a capital is typed" {
  names: List<Str> = ["Gi1/0/7", "gi2/0/7", "café1", "Te1/1/1"]
  var desk = Desk.new(names.map(name => "0 {name} crc").join("\n"))
  desk.session.resize((80, 24))
  (typed, listed): (Str, List<Str>) =
    each(("gi", ["Gi1/0/7", "gi2/0/7"]), ("Gi", ["Gi1/0/7"]), ("GI", []), ("cafe", ["café1"]))
  desk.press("/{typed}")

  // Only the box has a space between its border and a name.
  expect names.filter(name => desk.shows("│ {name} ")) == listed
  expect desk.shows("No port matches.") == listed.is_empty()
}

// There are few of these, so that names are often alike, or part of one another.
table NamePart | text: Str {
  small        | "e"
  capital      | "E"
  accented     | "é"
  digit        | "1"
  slash        | "/"
}

type NameParts = List<NamePart> where 1 <= it.size <= 4
type Names = List<NameParts> where 1 <= it.size <= 8

test "every port can be reached by typing its whole name" (drawn: Names) {
  names = drawn.map(parts => parts.map(part => part.text).join(""))
  var desk = Desk.new(names.map(name => "0 {name} crc").join("\n"))
  for name in names {
    desk.press("/{name}\r")
    expect desk.app.selection?.port_name == name
  }
}

test "the arrows choose among the matches, even as more arrive" {
  var desk = Desk.new(switch)
  desk.press("/edge{down}")
  desk.receive("0 edge crc")
  desk.press("\r")
  expect desk.shows("Episodes of edge-Gi1/0/17")
}

test "the arrows reach matches that don't fit in the dialog" {
  var desk = Desk.new(List.filled_by(20, row => "0 eth{row + 10} crc").join("\n"))
  desk.press("/eth{down.repeat(19)}\r")
  expect desk.shows("Episodes of eth29")
}

test "typing more goes back to the best match" {
  var desk = Desk.new(switch)
  desk.press("/edg{down}e\r")
  expect desk.shows("Episodes of edge-Gi1/0/7")
}

test "a search that finds nothing or is canceled leaves the selection alone" {
  var desk = Desk.new(switch)
  desk.press("/zz\r")
  expect desk.shows("No port matches.")
  desk.press("{escape}/up{escape}")
  expect desk.selected() == "core-Gi1/0/1 1 0"
}
