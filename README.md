# episodes
A full-screen console that groups each port's line errors into episodes. A new episode starts whenever a port has been quiet for longer than a set gap.

Build it with `stet release`, and run it on a capture file or a live feed:

    out/main sample.log
    tail -n +1 -F sample.log | out/main --gap 500

`--gap` is in milliseconds, and is 5000 unless you give it. A named pipe works as the file too, and so does another terminal, such as a serial line.

The console's own terminal is refused as the file, since reading it would swallow your keys. The rule is that the file can't be `/dev/tty`, or the terminal that standard input or output is on, by any link to them. A separate device that leads to the same keyboard, such as `/dev/console` or `/dev/tty0`, isn't recognized.

Each line is one frame, `TIME PORT KIND [DETAIL]`. TIME is RFC 3339, or milliseconds since 1970. Blank lines and those that start with `#` are ignored.

    2027-01-07T10:00:00.120Z Gi1/0/7 crc len=1518 src=00:1b:44:11:3a:b7
    1799316000480 Gi1/0/7 framing

| Key | What it does |
|-|-|
| Up, Down, Page Up, Page Down, Home, End | Move in a list |
| Enter or Right | Go from a port to its episodes, or from an episode to its frames |
| Esc or Left | Go back |
| `n`, `p` | Go to the next or the previous port |
| `/` | Jump to a port by typing part of its name |
| `a` | Acknowledge the episode, from the list of episodes or of its frames |
| `d`, then `y` | Remove the port |
| `q` | Quit |

A key acts on what was drawn. A frame that the screen's counts didn't include yet counts as arriving after the key, so it reopens the episode that it joins, or brings a removed port back. What was drawn counts as seen, however briefly: there's no pause in which to notice it.

A port's name that doesn't fit has its middle cut out, as in `TenGigab…t1/0/11`, so names that differ only in the middle can look alike until one is selected. The selected port's whole name is in the title, or else on a row of its own under the lists, unless it's wider than the screen.

Everything is kept in memory, and nothing is saved. A million frames load in about 2 seconds and take about 230 MB, or in about 7 seconds if they're shuffled. The list of ports suits up to some tens of thousands: 100,000 take a few seconds to load, and that grows with their square.

## What's proved
These hold for any frames, in any order.

Episodes and ports (src/history.stet and src/network.stet):
- Two consecutive frames of a port are in the same episode exactly when they're at most the quiet gap apart.
- A frame that's added goes to its own port, which keeps those that it had. Every frame is in exactly one of that port's episodes.
- An episode starts at its earliest frame and ends at its latest, so none is empty.
- No episode points at a missing frame, and no frame is in a missing episode, whatever is acknowledged or removed.
- The counts of open and acknowledged episodes, of ports and of frames are right, and the acknowledged count never exceeds the total.
- An episode that gains a frame is open. One that's more than the quiet gap from the new frame keeps its frames, and its acknowledgement.
- Adding to a port, acknowledging in it or removing it leaves the other ports as they were.

The selection (src/app.stet):
- While there are any ports, an episode that exists is selected, and arriving frames don't move the selection off it.
- Acknowledging marks the selected episode and no other.
- Choosing a port or an episode, and opening, closing or moving among an episode's frames, change no port.
- Removing takes the selected port and no other. The next port is then selected, or the one before if there's no next.

The input (src/frame.stet, src/feed.stet and src/app.stet):
- Each line that reaches the console is kept as a frame or counted as bad, unless it's blank or a comment. One with a carriage return in the middle is always counted as bad.
- Taking in a good line adds its frame to the port that the parser read from it. Taking in any other line changes no port.
- Taking in several lines at once loses no port or frame and acknowledges nothing. An episode that gains a frame is open, and one that no new frame is near keeps its acknowledgement.

The event loop (src/console.stet):
- After frames are taken in, no key is handled until a draw has finished, and handling a key takes in no frames. That the draw shows those frames is only tested.

Otherwise the proofs stop at the console's state, and say nothing about keys or drawing. They don't rule out a panic. Those about ports assume that the code which they call returns, and that's proved for `sort_key`, which orders the names.

## What's only tested
- **Reading:** that every line of a file or a pipe reaches the console, which lines are good, and what's read from them.
- **Batches:** that the frames gained from several lines at once are just those of the lines. Their number is proved.
- **The screen:** which action each key calls, what's drawn, the warnings, the opened episode's list of frames, the order of ports and jumping. src/screen.tests compares the screen with a plain model, while frames arrive between random keys. src/main.tests uses that model to check that keys which race with a live feed act on what was drawn, even on a slow terminal. src/view.tests checks how random names are shortened at random widths. Scrolling, searching and held keys have examples.
- **The built program:** test/run.stet gives it a million frames, a real pipe, redirected input, a second terminal and the keyboard's names.
- **Speed:** that a port's frames don't take quadratic time, in four orders of arrival.

The lookups of rows, ports and frames that the screen makes are checked at run time, and one that fails ends the program.
