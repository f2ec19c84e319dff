const acknowledged = Mark { is_acknowledged: true }

fn Ledger.read(edit self, line: [u8]) -> Mark? {
  var report = frame.parse(line) else panic("it isn't a frame")
  @recognize(edit report)
}

fn entry(occurrence: Int, action: Action) -> Entry {
  Entry {
    port_name: "eth0",
    frames: [Frame { at: 1000, kind: "crc", detail: [0xff], occurrence }],
    action,
  }
}

const saved_line = concat(["1000 eth0 crc ", [0xff]])

test "a frame is recognized by its port, time, kind and detail" {
  var ledger = Ledger.new()
  ledger.replay(entry(0, :mark(:acknowledge)))
  for start in ["1000 ETH0 crc ", "1001 eth0 crc ", "1000 eth0 runt ", "1000 eth0 crc x"] {
    expect ledger.read(concat([start, [0xff]])) == Mark {}
  }

  expect ledger.read(concat(["1000 eth0 crc ", [0xfe]])) == Mark {}
  expect ledger.read("1000 eth0 crc \u{fffd}") == Mark {}
  expect ledger.read(concat(["1970-01-01T01:00:01+01:00\teth0  crc ", [0xff]])) == acknowledged
}

test "identical frames stand for those of earlier runs in turn" {
  var ledger = Ledger.new()
  ledger.replay(entry(0, :remove))
  ledger.replay(entry(2, :mark(:acknowledge)))
  for expected in [none, some(Mark {}), some(acknowledged), some(Mark {})] {
    expect ledger.read(saved_line) == expected
  }

  expect ledger.left_out_count == 1
}

test "a later entry builds on an earlier one" {
  var ledger = Ledger.new()
  note = Frozen.of(Text("cable"))
  (action, expected): (Action, Mark?) = each(
    (:mark(:acknowledge), Mark { is_acknowledged: true, note }),
    (:mark(:take_back), Mark { note }),
    (:mark(:explain(none)), acknowledged),
    (:remove, none),
  )

  ledger.replay(entry(0, :mark(:explain(note))))
  ledger.replay(entry(0, action))
  expect ledger.read(saved_line) == expected
}

test "an entry reads back as it was written" (written: Entry) {
  expect bytes.try_decode<Entry>(bytes.encode(written)) == written
}
