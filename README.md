# episodes
A full-screen console that groups each port's line errors into episodes. A new episode starts whenever a port has been quiet for longer than a set gap.

Build it with `stet release`, and run it on a capture file or a live feed:

    out/main sample.log
    tail -n +1 -F sample.log | out/main --gap 500

`--gap` is in milliseconds, and is 5000 unless you give it. A named pipe works as the file too.

Each line is one frame, `TIME PORT KIND [DETAIL]`. TIME is RFC 3339, or milliseconds since 1970. Blank lines and those that start with `#` are ignored.

    2027-01-07T10:00:00.120Z Gi1/0/7 crc len=1518 src=00:1b:44:11:3a:b7
    1799316000480 Gi1/0/7 framing

| Key | What it does |
|-|-|
| Up, Down, Page Up, Page Down, Home, End | Move in a list |
| Enter or Right | Go from a port to its episodes, or from an episode to its frames |
| Esc or Left | Go back |
| `n`, `p` | Go to the next or the previous port |
| `/` | Jump to a port by typing part of its name |
| `a` | Acknowledge the episode, from the list of episodes or of its frames |
| `d`, then `y` | Remove the port |
| `q` | Quit |

Everything is kept in memory, and nothing is saved. A million frames load in about 1.5 seconds and take about 200 MB. Episodes that arrive newest first are slower: 100,000 on one port take about a second, but a million take minutes, so sort such a capture first.

## What's proved
These hold for any frames, in any order (src/history.stet and src/network.stet):
- Two consecutive frames of a port are in the same episode exactly when they're at most the quiet gap apart.
- A frame that's added goes to its own port, which keeps those that it had. Every frame is in exactly one of that port's episodes.
- No episode points at a missing frame, and no frame is in a missing episode, whatever is acknowledged or removed.
- The open and acknowledged counts are the numbers of such episodes, and the acknowledged count never exceeds the total.
- Acknowledging marks the episode that it's given and no other. An episode that gains a frame is open.
- A removed port is gone. Adding to a port, acknowledging in it or removing it leaves the other ports as they were.

## What's only tested
Reading and parsing the input, reporting bad lines, and all of the screen: which episode or port a key acts on, the order of ports and frames, an episode's start and length, jumping, and drawing the counts. That a new frame leaves its port's other acknowledgements alone is tested too, against a plain model. The screen's lookups are checked at run time.
