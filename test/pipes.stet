// Gives the built program, PROGRAM, real pipes as FILE: named ones, which it reads from each writer
// in turn, and the others, which end.
import io
import random
import ./sample { sample_log }
import ./watcher { Watcher, play, shell }

// Starts a console that reads a new named pipe, p.
fn watch_pipe() -> Watcher {
  shell("rm -f p; mkfifo p")
  Watcher.new(`echo $$ > pid; exec "$PROGRAM" p`)
}

// In a second, it may use two of the hundred ticks that /proc counts.
fn expect_idle() {
  ticks = `$(awk '{ print $14 + $15 }' /proc/$(cat pid)/stat)`
  shell("was={ticks}; sleep 1; [ $(({ticks} - was)) -le 2 ]")
}

fn try_writers_in_turn() {
  var console = watch_pipe()
  console.after(
    `for n in 1 2 3; do echo "1000 eth$n crc" > p; done`,
    "3 ports  3 frames  gap 5000ms  live",
  )

  console.after("echo bad > p", "Skipped 1 bad line. Line 4:")
  console.after(`printf "1000 eth4 crc" > p`, "4 ports  4 frames  gap 5000ms  live")
  console.after(
    `awk 'BEGIN { for (n = 0; n < 100000; n++) print n, "many" n % 100, "crc" }' > p`,
    "100,004 frames  gap 5000ms  live",
  )

  expect_idle()
  console.quit()
}

// Each of these writes lines that `$1` begins to the pipe `$2`. None leaves it open.
table Writing | lines: Int | script: Str {
  one         | 1          | `echo $1 > $2`
  nothing     | 0          | `: > $2`
  several     | 20         | `for n in $(seq 20); do echo $1 $n > $2; done`
  crlf        | 2          | `printf '%s\r\n' "$1" "$1" > $2`
  in_pieces   | 1          | `{ printf "$1"; sleep 0.01; echo " more"; } > $2`
  overlapping | 3          | `{ echo $1; echo $1 > $2; sleep 0.01; echo $1; } > $2`
  at_once     | 40         | `for n in $(seq 40); do echo $1 > $2 & done; wait`
  past_buffer | 1000       | `yes $1 $(seq 30) | head -n 1000 > $2`
}

// A round's writers follow one another at once, so only its last may leave out the line feed.
fn try_random_writers(seed: Int) {
  var console = watch_pipe(), rng = random.new(seed), count = 0, name: Text = "p"
  shell("printf '\\357\\273\\277# A byte-order mark.\\n' > p")
  for round in 0..200 {
    // Whatever happens to its name, it's the same pipe.
    if round >= 150 and rng.below(5) == 0 {
      leftover = rng.choice([":", "mkfifo {name}", "echo 0 other crc > {name}"]) else ":"
      shell("mv {name} p{round}; {leftover}")
      name = "p{round}"
    }

    var script = "set '0 eth{round} crc' {name}"
    for _ in 0..rng.below(4) {
      writing = rng.choice(Writing.all) else panic("there are none")
      script.add("; {writing.script}")
      count += writing.lines
    }

    // This is timed to come just as the console finds the end of the one before it.
    pause = "n=0; while [ $n -lt {rng.below(100)} ]; do n=$((n + 1)); done"
    ending = if rng.below(4) == 0 { "\\n" } else { "" }
    count += 2
    console.after(
      "{script}; echo $1 > $2; {pause}; printf \"$1{ending}\" > $2",
      " {count.with_commas()} frames  gap 5000ms  live",
    )
  }

  console.after("echo bad > {name}", "Skipped 1 bad line. Line {count + 2}:")
  expect_idle()
  console.quit()
}

fn try_pipes_that_end() {
  io.save("sample.log", sample_log)
  shell("rm -f p; mkfifo p")
  for line in [
    `cat sample.log | "$PROGRAM"`,
    `cat sample.log | "$PROGRAM" /dev/stdin`,
    `"$PROGRAM" <(cat sample.log)`,
    `cat sample.log > p & "$PROGRAM" < p`,
    `cat sample.log > p & "$PROGRAM" /dev/stdin < p`,
  ] {
    io.save("ends.sh", line)
    play("bash ends.sh", [("", "11 frames  gap 5000ms  ended")])
  }
}

// The same frame comes twice in each of two runs, and only its first coming is explained.
fn try_journal_with_pipe() {
  shell("rm -f p; mkfifo p")
  (line, report) = (`exec "$PROGRAM" --journal j p`, `echo "1000 eth0 crc" > p`)
  var first = Watcher.new(line)
  first.after(report, "1 port  1 frame ")
  first.take_steps([("\recable\r", "ack*")])
  first.after(report, "1 port  2 frames")
  first.wait_for("open*")
  first.quit()

  var second = Watcher.new(line)
  second.after(report, "ack*")
  second.wait_for("Note: cable")
  second.after(report, "open*")

  // It keeps to the pipe that it opened, so a new one's writer waits until `timeout` ends it.
  shell("rm p; mkfifo p; timeout 1 sh -c '{report}'; [ $? = 124 ]")

  // The key is there to have the screen read again.
  second.take_steps([("\r\r", "Episode of eth0"), ("", "1 port  2 frames  gap 5000ms  live")])
  second.quit()
}

// FILE is the pipe's own name, so it doesn't end as standard input does.
fn try_pipe_that_is_also_input() {
  shell("rm -f p; mkfifo p")
  var console = Watcher.new(`echo 0 eth0 crc > p & exec "$PROGRAM" p < p`)
  console.wait_for("1 frame  gap 5000ms  live")
  console.after("sleep 0.1; echo 0 eth1 crc > p", "2 frames  gap 5000ms  live")
  console.quit()
}

fn main() {
  try_pipes_that_end()
  try_random_writers(1)
  try_writers_in_turn()
  try_journal_with_pipe()
  try_pipe_that_is_also_input()
}
