# episodes
This is a full-screen console for a network technician who is chasing a flaky link. It reads error frames, such as CRC and framing errors, from a capture file or a live feed, and groups each port's errors into episodes. A new episode starts whenever a port has been quiet for longer than a set gap. You look through the episodes and acknowledge each one, with a note if you know its cause, so that the open ones are the work that's left.

## A first run
In this folder, build the program, and open the sample capture with a journal to keep your work in:

    stet release
    out/main --journal work.journal sample.log

The ports are on the left, and the selected port's episodes are on the right. This is a screen of 80 columns, with its empty rows left out:

    5 open  0 acknowledged                     3 ports  11 frames  gap 5000ms  ended
    ╭ Ports ───────────────────╮╭ Episodes of Gi1/0/7 ─────────────────────────────╮
    │Port             Open Ack ││State Start (UTC)                   Length Frames │
    │Gi1/0/7             2   0 ││open  2027-01-07 10:00:00.120       6.830s      4 │
    │Gi1/0/12            2   0 ││open  2027-01-07 10:04:10.700        700ms      3 │
    │Te1/1/1             1   0 ││                                                  │
    ╰──────────────────────────╯╰──────────────────────────────────────────────────╯
    enter episodes  n next  p prev  / jump  d remove  E explain all  q quit

Press Enter to go to the episodes, and `e` to explain the first one. Type `squashed patch lead`, and press Enter. The episode is now acknowledged, and its star says that it has a note:

    4 open  1 acknowledged                     3 ports  11 frames  gap 5000ms  ended
    ╭ Ports ───────────────────╮╭ Episodes of Gi1/0/7 ─────────────────────────────╮
    │Port             Open Ack ││State Start (UTC)                   Length Frames │
    │Gi1/0/7             1   1 ││ack*  2027-01-07 10:00:00.120       6.830s      4 │
    │Gi1/0/12            2   0 ││open  2027-01-07 10:04:10.700        700ms      3 │
    │Te1/1/1             1   0 ││                                                  │
    ╰──────────────────────────╯╰──────────────────────────────────────────────────╯
    Note: squashed patch lead
    enter frames  a ack  e explain  u reopen  escape ports  n next  p prev  / jump
    d remove  E explain all  q quit

Press `q` to quit, and start it again:

    out/main --journal work.journal sample.log

The first episode still reads `ack*`, but the console starts on the second, since that one is open. Press Enter and then Up, and the screen is as you left it, with `Note: squashed patch lead`. To start afresh, quit and delete work.journal.

## Your own frames
A capture is text, and each line is one frame, `TIME PORT KIND [DETAIL]`. TIME is RFC 3339, or milliseconds since 1970. Blank lines and those that start with `#` are ignored.

    2027-01-07T10:00:00.120Z Gi1/0/7 crc len=1518 src=00:1b:44:11:3a:b7
    1799316000480 Gi1/0/7 framing

Name a capture as the file, or pipe in a live feed:

    out/main sample.log
    tail -n +1 -F sample.log | out/main --gap 500

`--gap` sets the quiet gap in milliseconds, which is 5000 unless you give it.

## The keys
| Key | What it does |
|-|-|
| Up, Down, Page Up, Page Down, Home, End | Move in a list |
| Enter or Right | Go from a port to its episodes, or from an episode to its frames |
| Esc or Left | Go back |
| `n`, `p` | Go to the next or the previous port |
| `/` | Jump to a port by typing part of its name |
| `a` | Acknowledge the episode, from the list of episodes or of its frames |
| `e` | Explain it: type a note, and Enter acknowledges the frames that it had at `e` and gives them that note. A blank one clears their notes, and Esc cancels |
| `u` | Take back the acknowledgement of all of its frames, and leave their notes |
| `E` | Explain all of the port's open episodes, if it has any, from the list of ports or of episodes: type a note as for `e`, and Enter gives it to each frame that the port had at `E` and that wasn't acknowledged, and acknowledges them. The others keep their notes, and one that arrives while you type is left as it came |
| `d`, then `y` | Remove the port |
| `q` | Quit |

An episode is acknowledged exactly when all of its frames are. One with a note on any frame reads `ack*` or `open*`, and while it's selected its notes get up to three rows under the lists.

A key acts on what was drawn. A frame that the screen's counts didn't include yet counts as arriving after the key, so it reopens the episode that it joins, or brings a removed port back. What was drawn counts as seen, however briefly: there's no pause in which to notice it.

## The journal
`--journal JOURNAL` saves acknowledgements, notes and removals in that file, and applies those that are already there. A missing or empty file starts a new journal. Without the option, nothing is saved.

Your work belongs to frames, so the capture may grow or lose lines, and `--gap` may change. A frame is recognized by its port, time, kind and detail. Of identical frames, the first one read stands for the first in earlier runs, the second for the second, and so on. **So a new frame that's identical to a saved one that wasn't read again is taken for it,** and comes acknowledged, with its note, or is left out. Frames that were removed in earlier runs are left out of the lists and counts, and a row counts them. What's saved about frames that a run doesn't read stays saved.

Each action is on the disk before it's shown as done, and one that a crash cuts short is lost whole. If it can't be saved, it doesn't happen, and a row says `Not saved:` and why until a save succeeds. A journal is refused, and left as it was, if it can't be read or written, is in use, is damaged or is something else.

A journal that's written over while it's in use can't be saved to, whatever its size. Reading it or copying it elsewhere does no harm. The few cases where saving falls short are under Limits, below.

## What's proved
Stet's compiler proves the rules below, for any frames in any order. In short, frames are grouped and counted rightly, and acknowledging or explaining changes only the frames that were chosen. `stet prove` checks the proofs.

The rules for episodes and ports are in src/history.stet and src/network.stet.
- Two consecutive frames of a port are in the same episode exactly when they're at most the quiet gap apart.
- A frame that's added goes to its own port, which keeps those that it had. Every frame is in exactly one of that port's episodes.
- An episode starts at its earliest frame and ends at its latest, so none is empty.
- No episode points at a missing frame, and no frame is in a missing episode, whatever is acknowledged or removed.
- The counts of open and acknowledged episodes, of ports and of frames are right, and the acknowledged count never exceeds the total.
- An episode is acknowledged exactly when all of its frames are, and has a note exactly when one of them has.
- An episode that gains a frame is open, unless that frame comes acknowledged from the journal. One that's more than the quiet gap from the new frame keeps its frames, and its acknowledgement.
- Adding to a port, acknowledging in it or removing it leaves the other ports as they were.

The rules for the selection and the actions are in src/app.stet and src/app_proofs.stet.
- While there are any ports, an episode that exists is selected, and arriving frames don't move the selection off it.
- Acknowledging or taking back changes the selected episode's frames and no others, and leaves their notes.
- Explaining an episode acknowledges the frames that it had when you began the note, and gives the note to those and no others.
- Explaining all of a port begins only if it has an open episode. Each of the port's frames that wasn't acknowledged when you began the note gets the note and is acknowledged, so an episode stays open only if it has a frame that arrived since. The selection, the other ports and the notes of frames that were already acknowledged don't change.
- A frame that arrives while you type either kind of note is left as it came.
- Choosing a port or an episode, and opening, closing or moving among an episode's frames, change no port.
- Removing takes the selected port and no other. The next port is then selected, or the one before if there's no next.
- With a journal, acknowledging, taking back, explaining or removing may be refused instead. It then changes no port, and there's a reason to show. That it's refused only when its save fails is only tested.

The rules for explaining rely on the same port staying selected while you type. That keys and clicks can't move the selection then is only tested.

The rules for the input are in src/frame.stet, src/feed.stet and src/app.stet.
- Each line that reaches the console is kept as a frame, or counted as bad or as left out, unless it's blank or a comment. One with a carriage return in the middle is always counted as bad.
- Taking in one good line adds its frame to the port that was read from it. The frame is open and has no note, unless the journal says otherwise. Any other line, or a frame that the journal has as removed, changes no port.
- Taking in several lines at once loses no port or frame, and changes no earlier frame's acknowledgement or note. An episode that no new frame is near keeps its acknowledgement. Without a journal, the new frames are open and have no note, and so an episode that gains one is open.

The rules for the journal are in src/ledger.stet, src/journal.stet, src/journal_file.stet and src/app.stet.
- Replaying a saved action applies it to the frames that it names, and to no others. A frame that none names is open, has no note and isn't left out.
- Of identical frames, the first one read gets what was replayed for the first, the second for the second, and so on.
- An action that changes any frame isn't done until it has been handed to the file with just those frames, and the file has grown and been synced. That a restart reads every action back and replays it, after any crash, is only tested.

The rule for the event loop is in src/console.stet.
- After frames are taken in, no key is handled until a draw has finished, and handling a key takes in no frames. That the draw shows those frames is only tested.

Otherwise the proofs stop at the console's state, and say nothing about keys or drawing. They don't rule out that the program crashes or hangs.

## What's only tested
`stet test --scripts` runs the tests. They cover these parts, which aren't proved.
- **Reading.** Tests check that every line of a file or a pipe reaches the console, which lines are good, and what's read from them.
- **Batches.** Tests check that the frames gained from several lines at once are just those of the lines, each with the acknowledgement and note that the journal has for it. Their number is proved.
- **The screen.** Tests check which action each key calls, what's drawn, the warnings, the opened episode's lists of frames and kinds, the order of ports and jumping. src/screen.tests compares the screen with a plain model, while frames arrive between random keys. src/main.tests uses that model to check that keys which race with a live feed act on what was drawn, even on a slow terminal. src/name_label.tests checks how random names are shortened at random widths. Scrolling, searching and held keys have examples.
- **Notes.** Tests check that a note is the text that you typed, without the spaces at its ends, and which notes are listed for an episode, in what order.
- **The journal's file.** src/journal_file.tests cuts it short and changes it at every byte, cuts the power or fails the disk at every write, and edits it at random while it's in use. src/journal.tests compares many runs, with random input, gaps and actions, with a plain model. src/restart.tests runs the whole program on a simulated machine, with kills, power cuts, a bad disk, a second console, the files that are refused, a journal from before `E` and the first run above.
- **The built program.** test/run.stet gives it a million frames, a journal of them all, a real lock, a journal that's copied over or moved, a real pipe, redirected input, the devices that are refused, and the commands below for a serial line, on a pseudo-terminal. test/pipes.stet gives it a named pipe with random writers, and the pipes that end.
- **Speed.** Tests check that a port's frames don't take quadratic time, in four orders of arrival, and nor does `E`, and that moving among a long episode's frames doesn't go through them or their kinds. The scripts in slow/ are run by hand. They give a release two seconds for `E` on 100,000 episodes, and one to quit after Down is held among a million kinds.

The lookups of rows, ports and frames that the screen makes are checked at run time. A check that fails ends the program.

## Special feeds
### A named pipe
A named pipe that's given as the file is read from each writer in turn, and stays `live` until you quit. Standard input ends when its writer closes, even as `/dev/stdin`, and so does a pipe with no name, such as bash's `<(…)`. A named pipe has two limits:
- A writer's last line counts even without a line feed. But if the next writer opens the pipe before the console has read to the end, that line runs into the next one's first.
- The console keeps to the pipe that it opened, even if that's moved or removed. A new pipe that's made under the same name isn't read, so its writers wait.

### A serial line
Any device is refused as the file, even through a link, and so is a terminal as the feed on standard input. To read a serial line, set it up and pipe it in, with its own name and speed in place of these. Without `raw -echo`, a byte of noise can wipe out a frame or end the feed, and all that's received is sent back.

    stty -F /dev/ttyUSB0 9600 raw -echo
    cat /dev/ttyUSB0 | out/main

If the sender's lines end in a carriage return alone, add `icrnl`, which turns each into a line feed:

    stty -F /dev/ttyUSB0 9600 raw -echo icrnl
    cat /dev/ttyUSB0 | out/main

After you press `q`, the shell waits for `cat` until the line sends more.

## Limits
### The input
- The panel says `No port has any errors.` even if every line is bad or the input can't be read, so look for a warning under it. On a live feed whose lines end in a carriage return alone, it says so with no warning.
- A whole number at the start of a line is taken for its time. So seconds are taken as milliseconds, and `12 packets captured` makes a port named `packets`.
- A capture that's cut in its last line's kind or detail gives a frame with the cut text, such as `len=15` for `len=1518`.

### The screen
- A port's name that doesn't fit has its middle cut out, as in `TenGigab…t1/0/11`, so names that differ only in the middle can look alike until one is selected. The selected port's whole name is in the title, or else on a row of its own under the lists, unless it's wider than the screen.
- Names that differ only in an invisible character look the same, even when one is selected.
- On a very small screen, a long note can leave no row for the lists.

### Saving
- A note that can't be saved has to be typed again, since its box closes at Enter.
- Touching the journal before a run's first save can stop saving until a restart.
- An empty capture that's piped in and also named as the journal gets written to, since the console can't see where a pipe comes from.
- A change that keeps the journal's size is noticed by its times. So one can be missed if it comes during a save, or within a tick of the disk's clock after one, which is a few milliseconds, or 2 s on FAT. So can one that moves no time, such as a failing disk's, or on FAT one that puts the time back. Later work is then shown as done, and the next start refuses the journal as damaged.
- A journal that has lost its end, as in a copy that was interrupted, looks just like one that a crash cut short. It opens with the actions that are whole.
- If a failing disk won't even let a failed save be cut off, that action may show as done after a restart.

### Size and speed
All frames are kept in memory. A million load in about 2 seconds and take about 260 MB, or in about 7 seconds if they're shuffled. Opening an episode of a million frames takes about 0.1 s, or 0.3 s if their kinds all differ, and keys are then as prompt either way. Acknowledging it takes about 25 ms, and `E` on 100,000 episodes about 15 ms, or 30 ms with a journal. The list of ports suits up to some tens of thousands: 100,000 take a few seconds to load, and that grows with their square.

The journal only grows, by a little more than the lines of the frames that each action changes. A million saved frames add about a second to the start, and bring the memory to about 550 MB. Saving an ordinary episode takes a few milliseconds, and one of a million frames about a quarter of a second.
