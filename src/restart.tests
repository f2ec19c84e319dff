// These tests run the real main again and again, on a simulated machine with a journal.
import server/scenarios {
  HostProcess, becomes_true, main_host, power_loss, read_file, read_file_bytes, set_disk_fault,
  start_command, wait, write_file,
}
import ../test/sample { sample_log }
import ./desk { down, up }
import ./main
import ./screen_text { counts_in, screen_after, squeezed, states_in }

fn screen(console: HostProcess) -> Text { screen_after(console.terminal_output().bytes) }

fn shows(console: HostProcess, text: Str) -> Bool { squeezed(screen(console)).contains(text) }

fn states(console: HostProcess) -> Text { states_in(screen(console)) }

fn start(arguments: Str, piped_input: [u8]? = none) -> HostProcess {
  console = start_command(arguments, piped_input: piped_input, has_terminal: true)
  expect becomes_true(1s, () => shows(console, "ended"))
  console
}

fn press(console: HostProcess, keys: Str) {
  console.type_text(keys)
  wait(1s)
}

fn quit(console: HostProcess) {
  console.type_text("q")
  expect console.wait_for_exit(1s) == 0
}

fn kill(console: HostProcess) {
  console.signal(:kill)
  expect console.wait_for_exit(1s) is not none
}

fn with_sample(play: fn()) {
  scenarios.run(main.main, autostart: false, () => {
    write_file("sample.log", sample_log)
    play()
  })
}

const readme: [u8] = embed "../README.md"

// Returns the screen's rows as README.md shows them, without the empty ones.
fn as_in_readme(console: HostProcess) -> Text {
  rows = screen(console).lines().filter(row => not row.replace("│", "").is_blank())
  "\n\n{rows.map(row => "    {row.trim_end()}\n").join("")}\n"
}

test "README.md's first run goes as it's shown" with scenarios {
  with_sample(() => {
    arguments = "--journal work.journal sample.log"
    expect readme.contains("out/main {arguments}\n")
    first = start(arguments)
    expect readme.contains(as_in_readme(first))
    press(first, "\resquashed patch lead\r")
    explained = as_in_readme(first)
    expect readme.contains(explained) and explained.contains("Note: squashed patch lead")
    quit(first)

    second = start(arguments)
    expect states(second) == "ack* open" and not shows(second, "Note:")
    press(second, "\r{up}")
    expect as_in_readme(second) == explained
  })
}

fn work_on_sample() {
  console = start("--journal j sample.log")
  press(console, "\resquashed patch lead\r")
  expect shows(console, "4 open 1 acknowledged") and states(console) == "ack* open"
  expect shows(console, "Note: squashed patch lead")
  press(console, "{down}a")
  expect shows(console, "3 open 2 acknowledged")
  kill(console)
}

test "work survives a kill and a power cut, and is only applied with the journal" with scenarios {
  with_sample(() => {
    work_on_sample()
    if each(false, true) { power_loss() }
    again = start("--journal j sample.log")
    expect shows(again, "3 open 2 acknowledged") and states(again) == "ack* ack"
    expect shows(again, "Note: squashed patch lead")
    expect shows(start("sample.log"), "5 open 0 acknowledged")
    expect read_file_bytes("sample.log") == sample_log
  })
}

test "work stays with its frames when the gap changes" with scenarios {
  with_sample(() => {
    work_on_sample()
    narrow = start("--journal j --gap 1000 sample.log")
    expect shows(narrow, "3 open 4 acknowledged") and states(narrow) == "ack* ack* ack* ack"
    quit(narrow)

    wide = start("--journal j --gap 300000 sample.log")
    expect shows(wide, "3 open 1 acknowledged") and states(wide) == "ack*"
    expect shows(wide, "4m11s 7 ") and screen(wide).count("squashed patch lead") == 1
    press(wide, "\ru")
    quit(wide)

    usual = start("--journal j sample.log")
    expect shows(usual, "5 open 0 acknowledged") and states(usual) == "open* open"
  })
}

test "a frame that's added to the capture reopens its episode" with scenarios {
  with_sample(() => {
    work_on_sample()
    added = each("2027-01-07T10:00:01.000Z Gi1/0/7 crc", "1799316000480 Gi1/0/7 framing")
    write_file("copy.log", concat([sample_log, added]))
    console = start("--journal j copy.log")
    expect shows(console, "4 open 1 acknowledged") and shows(console, "Note: squashed patch lead")
    expect shows(console, "open* 2027-01-07 10:00:00.120 6.830s 5 ")
  })
}

test "frames are recognized in any order, however their time is written" with scenarios {
  with_sample(() => {
    work_on_sample()
    lines = sample_log.utf8_lossy().replace("1799316000480", "2027-01-07T10:00:00.480Z")
    backward = lines.lines().reversed().join("\n")
    expect shows(start("--journal j", backward.bytes), "3 open 2 acknowledged")
  })
}

test "removed frames are left out, and their port comes back with a new one" with scenarios {
  with_sample(() => {
    first = start("--journal j sample.log")
    press(first, "nndy")
    quit(first)

    second = start("--journal j sample.log")
    expect shows(second, "4 open 0 acknowledged 2 ports 9 frames")
    expect shows(second, "Left out 2 removed frames.")
    quit(second)

    write_file("copy.log", concat([sample_log, "2027-01-07T10:07:30.100Z Te1/1/1 giant"]))
    third = start("--journal j copy.log")
    press(third, "nn")
    expect shows(third, "5 open 0 acknowledged 3 ports 10 frames")
    expect shows(third, "Left out 2 removed frames.") and shows(third, "Episodes of Te1/1/1")
    expect states(third) == "open" and shows(third, "10:07:30.100 0ms 1 ")
  })
}

test "removing a port keeps what's saved about its frames that weren't read" with scenarios {
  with_sample(() => {
    work_on_sample()
    write_file("noon.log", "2027-01-07T12:00:00Z Gi1/0/7 crc")
    noon = start("--journal j noon.log")
    expect shows(noon, "1 open 0 acknowledged")
    press(noon, "dy")
    quit(noon)

    console = start("--journal j sample.log")
    expect shows(console, "3 open 2 acknowledged 3 ports 11 frames")
    expect shows(console, "Note: squashed patch lead") and not shows(console, "Left out")
  })
}

fn expect_port_explained(console: HostProcess) {
  expect shows(console, "3 open 2 acknowledged") and states(console) == "ack* ack*"
  expect shows(console, "Episodes of Gi1/0/7") and shows(console, "Note: squashed patch lead")
}

fn explain_all_of_sample() {
  console = start("--journal j sample.log")
  press(console, "Esquashed patch lead\r")
  expect_port_explained(console)

  // This key help is that of the list of ports.
  press(console, "E")
  expect shows(console, "enter episodes") and not shows(console, "Explain all")
  kill(console)
}

test "what E did survives a kill and a power cut" with scenarios {
  with_sample(() => {
    explain_all_of_sample()
    if each(false, true) { power_loss() }
    expect_port_explained(start("--journal j sample.log"))
  })
}

// Goes through the selected port's episodes, and returns each one's row of notes.
fn notes(console: HostProcess) -> List<Text> {
  count = states(console).words().count()
  press(console, "\r{up.repeat(count)}")
  List.filled_by(count, _ => {
    rows = screen(console).lines().filter(row => row.starts_with("Note:")).map(row => squeezed(row))
    press(console, down)
    rows.join("\n")
  })
}

test "E leaves the notes that an earlier run gave to acknowledged frames" with scenarios {
  with_sample(() => {
    explain_all_of_sample()
    added = "2027-01-07T10:00:01.000Z Gi1/0/7 crc\n2027-01-07T12:00:00Z Gi1/0/7 crc"
    write_file("copy.log", concat([sample_log, added]))
    var console = start("--journal j copy.log")
    expect shows(console, "5 open 1 acknowledged") and states(console) == "open* ack* open"
    press(console, "Enew optic\r")
    if each(false, true) {
      quit(console)
      console = start("--journal j copy.log")
    }

    expect shows(console, "3 open 3 acknowledged")
    expect notes(console)
      == ["Note: squashed patch lead; new optic", "Note: squashed patch lead", "Note: new optic"]
  })
}

test "the notes of E and e stay with their frames when the gap changes" with scenarios {
  with_sample(() => {
    write_file("backward.log", "2000 eth0 crc\n1000 eth0 crc\n0 eth0 crc\n")
    narrow = start("--journal j --gap 0 backward.log")
    press(narrow, "\r{down}eoptic\rEcable\r")
    quit(narrow)

    wide = start("--journal j --gap 1000 backward.log")
    expect states(wide) == "ack*" and shows(wide, "2.000s 3 ")
    expect notes(wide) == ["Note: cable; optic"]
  })
}

// The console wrote this before it had E. On Gi1/0/7, the first episode was explained and taken
// back, and the second was acknowledged. Then Te1/1/1 was removed.
const earlier_journal = """
  episodes journal 1
  00000000000000f8 b1b70dfb g88rPkmb6kdHaTEvMC83pASgOFA7rUKs9FgebGVuPTE1MTggc3JjPTAwOjFiOjQ0OjExOjNhOmI3Q2NyYx14TZfvogEAQEdmcmFtaW5nHeBOl++iAQBYHmxlbj0xNTE4IHNyYz0wMDoxYjo0NDoxMTozYTpiN0NjcmMdBlaX76IBAFgdbGVuPTU5MCBzcmM9MDA6MWI6NDQ6MTE6M2E6YjdDY3JjHSZol++iAQDB2iPBLblFY2FibGU=
  00000000000000f0 16020028 g88rPkmb6kdHaTEvMC83pASgOFA7rUKs9FgebGVuPTE1MTggc3JjPTAwOjFiOjQ0OjExOjNhOmI3Q2NyYx14TZfvogEAQEdmcmFtaW5nHeBOl++iAQBYHmxlbj0xNTE4IHNyYz0wMDoxYjo0NDoxMTozYTpiN0NjcmMdBlaX76IBAFgdbGVuPTU5MCBzcmM9MDA6MWI6NDQ6MTE6M2E6YjdDY3JjHSZol++iAQDB2iPAzaA=
  00000000000000b4 93a57ede g88rPkmb6kdHaTEvMC83owSgOFA7rUKs9FgebGVuPTE1MTggc3JjPTAwOjFiOjQ0OjExOjNhOmI3Q2NyYx2MIZvvogEAQEdmcmFtaW5nHQgjm++iAQBYHGxlbj02NCBzcmM9MDA6MWI6NDQ6MTE6M2E6YjdDY3JjHUwgm++iAQDB2iPA5QM=
  0000000000000078 c621c474 g88rPkmb6kdUZTEvMS8xogSgOFA7rUKs9FBsZW49OTIxNiB2bGFuPTQwRWdpYW50HdAqnu+iAQBQbGVuPTkyMTYgdmxhbj00MEVnaWFudB3KK57vogEAwG/O

  """

test "a journal from before E opens with all of its work, and can be added to" with scenarios {
  with_sample(() => {
    write_file("j", earlier_journal)
    first = start("--journal j sample.log")
    expect shows(first, "3 open 1 acknowledged 2 ports") and states(first) == "open* ack"
    expect shows(first, "Note: cable") and shows(first, "Left out 2 removed frames.")
    press(first, "Eoptic\r")
    kill(first)

    second = start("--journal j sample.log")
    expect shows(second, "2 open 2 acknowledged 2 ports") and notes(second) == ["Note: optic", ""]
  })
}

test "the same work is written in the same bytes as it was then" with scenarios {
  with_sample(() => {
    console = start("--journal j sample.log")
    press(console, "\recable\ru{down}anndy")
    expect read_file("j") == earlier_journal
  })
}

fn expect_refused(arguments: Str, reason: Str) {
  console = start_command(arguments, has_terminal: true)
  expect console.wait_for_exit(1s) == 1
  expect console.terminal_output().contains(reason) and not console.terminal_output().has('\x1b')
}

test "a file that can't be the journal is refused before the screen opens" with scenarios {
  with_sample(() => {
    damaged = "episodes journal 1\nsomething else\n"
    for (name, text) in [("empty.log", ""), ("other.log", "0 eth0 crc\n"), ("damaged", damaged)] {
      write_file(name, text)
    }

    write_file("folder/inside", "")
    expect_refused("--journal sample.log sample.log", "it's the capture")
    expect_refused("--journal ./empty.log empty.log", "it's the capture")
    expect_refused("--journal missing.log missing.log", "no such file")
    expect_refused("--journal other.log sample.log", "it isn't a journal")
    expect_refused("--journal damaged sample.log", "line 2 is damaged")
    expect_refused("--journal no/such/folder/j sample.log", "no such file")
    expect_refused("--journal folder sample.log", "folder")
    set_disk_fault(:full)
    expect_refused("--journal empty.log sample.log", "full")

    expect read_file_bytes("sample.log") == sample_log and read_file("missing.log") is none
    expect read_file("empty.log") == "" and read_file("other.log") == "0 eth0 crc\n"
    expect read_file("damaged") == damaged
  })
}

test "a capture is read up to the size that it had before the journal was opened" with scenarios {
  with_sample(() => {
    set_disk_fault(:slow(5s))
    console = start_command("--journal j sample.log", has_terminal: true)
    expect becomes_true(1m, () => read_file("j") is not none) and not shows(console, "open")
    main_host()
      .edit_disk(disk => disk.write_file("sample.log", concat([sample_log, "1 late crc\n"])))
    wait(1m)
    expect shows(console, "3 ports 11 frames gap 5000ms ended")
  })
}

test "a second console is refused until the first has gone" with scenarios {
  with_sample(() => {
    first = start("--journal j sample.log")
    expect_refused("--journal j sample.log", "another console is using it")
    press(first, "\ra")
    expect_refused("--journal j sample.log", "another console is using it")
    kill(first)
    expect shows(start("--journal j sample.log"), "4 open 1 acknowledged")
  })
}

// Explains all of the sample's first port, and leaves the console running.
fn start_explained(journal: Str, note: Str) -> HostProcess {
  console = start("--journal {journal} sample.log")
  press(console, "E{note}\r")
  console
}

fn contents(name: Str) -> List<u8> { read_file_bytes(name) else panic("it's missing") }

// Keeps the file and changes what's in it, as `cp` does.
fn write_over(name: Str, bytes: [u8]) {
  expect bytes.size == contents(name).size
  main_host().edit_disk(disk => disk.write_file(name, bytes))
}

fn expect_not_saved(console: HostProcess) {
  left = contents("j")
  press(console, "nEpatch\r")
  expect shows(console, "Not saved:") and shows(console, "3 open 2 acknowledged")
  expect contents("j") == left
}

test "nothing is saved once another journal of the same size is copied over it" with scenarios {
  with_sample(() => {
    quit(start_explained("k", "optic"))
    first = start_explained("j", "cable")
    write_over("j", contents("k"))
    expect_not_saved(first)
    quit(first)

    second = start("--journal j sample.log")
    expect shows(second, "3 open 2 acknowledged") and shows(second, "Note: optic")
  })
}

test "nothing is saved once a byte of the journal has changed" with scenarios {
  with_sample(() => {
    console = start_explained("j", "cable")
    var changed = contents("j")
    changed[changed.size / 2] ^= 1
    write_over("j", changed)
    expect_not_saved(console)
  })
}

test "a byte that changes while a save waits for a slow disk stops that save" with scenarios {
  with_sample(() => {
    console = start_explained("j", "cable")
    saved_size = contents("j").size
    set_disk_fault(:slow(5s))
    press(console, "nEpatch\r")
    var changed = contents("j")
    changed[saved_size / 2] ^= 1
    write_over("j", changed)
    wait(1m)
    expect shows(console, "Not saved:") and shows(console, "3 open 2 acknowledged")
    expect contents("j") == changed[..saved_size]
  })
}

test "a journal that's copied elsewhere is still saved to" with scenarios {
  with_sample(() => {
    first = start_explained("j", "cable")
    write_file("backup", contents("j"))
    press(first, "nEpatch\r")
    expect shows(first, "1 open 4 acknowledged") and not shows(first, "Not saved")
    quit(first)
    expect shows(start("--journal j sample.log"), "1 open 4 acknowledged")
  })
}

test "a full disk loses only the action that it stopped" with scenarios {
  with_sample(() => {
    first = start("--journal j sample.log")
    set_disk_fault(each(:full, :error))
    press(first, "\ra")
    expect shows(first, "5 open 0 acknowledged") and screen(first).contains("\nNot saved: ")
    set_disk_fault(:ok)
    press(first, "{down}a")
    expect shows(first, "4 open 1 acknowledged") and not shows(first, "Not saved")
    kill(first)

    second = start("--journal j sample.log")
    expect shows(second, "4 open 1 acknowledged") and states(second) == "open ack"
  })
}

// Returns all that the screen says was done.
fn work_shown(console: HostProcess) -> Text { "{counts_in(screen(console))}: {states(console)}" }

test "whatever fails, what was shown as done stays done, and no action is half done"
    with scenarios {
  set_time_limit(120s)
  with_sample(() => {
    steps: List<(Str, Str)> = [
      ("\recable\r", "4 open 1 acknowledged 3 ports 11 frames: ack* open"),
      ("u", "5 open 0 acknowledged 3 ports 11 frames: open* open"),
      ("Eoptic\r", "3 open 2 acknowledged 3 ports 11 frames: ack* ack*"),
      ("dy", "3 open 0 acknowledged 2 ports 4 frames: open open"),
    ]

    var possible: List<Text> = ["5 open 0 acknowledged 3 ports 11 frames: open open"]
    simulate(() => {
      console = start_command("--journal j sample.log", has_terminal: true)
      wait(1m)
      if shows(console, "ended") {
        for (keys, done) in steps {
          console.type_text(keys)
          wait(1m)
          if work_shown(console) != done {
            // An action that was cut short by a crash may have been saved just before it.
            if not shows(console, "Not saved:") { possible.push(done) }
            break
          }

          possible = [done]
        }
      }

      kill(console)
    })

    if each(false, true) { power_loss() }
    expect possible.has(work_shown(start("--journal j sample.log")))
  })
}
