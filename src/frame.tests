test "a line has a time, a port, a kind and perhaps a detail" {
  expect parse("1500 eth0 crc")
    == Report { port_name: "eth0", frame: Frame { at: 1500, kind: "crc" } }
  expect parse(" 7\tGi1/0/2   framing  len=61  vlan 4 \r") == Report {
    port_name: "Gi1/0/2",
    frame: Frame { at: 7, kind: "framing", detail: "len=61  vlan 4" },
  }
}

test "blank lines and comments report nothing" {
  expect parse(each("", " \t", "# 1 eth0 crc", "  #")) is none
}

test "an RFC 3339 time is rounded down to a millisecond" {
  expect parse_time("2027-01-07T10:00:00.123999Z") == 1_799_316_000_123
  expect parse_time("2027-01-07T11:00:00+01:00") == 1_799_316_000_000
  expect parse_time("1969-12-31T23:59:59.9995Z") == -1
  expect parse_time("0000-01-01T00:00:00Z") == -62_167_219_200_000
  expect parse_time("9999-12-31T23:59:59.999Z") == 253_402_300_799_999
}

test "a damaged line says what's wrong with it" {
  expect parse(each("1", "1 eth0", "1 eth0 ")) fails :too_short
  stamp = each("noon", "1.5", "253402300800000", "99999999999999999999", "2027-02-30T00:00:00Z")
  expect parse("{stamp} eth0 crc") fails :bad_time
  expect parse(concat(["1 eth", [0xff], " crc"])) fails :bad_port
}

test "carriage returns are only allowed around a line" {
  expect parse(each("\r1 eth0 crc", "1 eth0 crc\r\r")) == parse("1 eth0 crc")
  expect parse(each("1 eth0 crc a\rb", "# a\r1 eth0 crc")) fails :stray_return
}

test "bad bytes in a detail don't lose the frame" {
  expect parse(concat(["1 eth0 crc a", [0xff]]))?.frame.detail == concat(["a", [0xff]])
}

test "whatever follows a good time is read or refused" (at: Millis, rest: List<u8>) {
  line = concat(["{at} e", rest, " crc"])
  if rest.has('\r') {
    expect parse(line) fails :stray_return
    return
  }

  report = parse(line) catch :bad_port { return }
  expect report is some(found) and found.frame.at == at and found.port_name.starts_with("e")
}
