# Reviews

## 2027-01-07, at d1e5dae
I found one bug, which is narrow, and none in grouping, counting or `E`.

### What I tried
All of it was on the built program, in a real terminal.
- **Actions:** 836 random steps of `a`, `e`, `u`, `E`, `d` and arrivals on a live feed, with ties, identical frames and frames that came while a note was typed. They ran through 70 kills and changes of gap, and the screen always agreed with a model of my own.
- **The journal:** moved, removed, replaced, added to and written over while in use; cut short; reached by links; a folder, a pipe, a device or the capture; and a save that hit a limit on file size.
- **Input:** odd times, leap seconds, control characters, a capture emptied while it loaded, and the program piped into itself.
- **The screen:** clicks, the wheel and slow pastes in dialogs, Ctrl-Z in the middle of a note, jumping among similar names, and sizes down to 1 by 1.
- **Size:** with a journal, `E` took 0.05 s on 100,000 episodes and 0.25 s on a million. A journal of three million frames reopened in 6 s. 30,000 ports, a 5 MB line and a 5 KB note on a million frames were all prompt.

### Bugs
**1. If the journal is written over in use by a file of the same size, later work is shown as done, and then the journal won't open.**

With no `j` or `k` yet:
1. Run `main --journal k sample.log`. Press `E`, type `optic`, and press Enter and `q`.
2. Run `main --journal j sample.log`. Press `E`, type `cable`, press Enter, and leave it running. Both files now have 430 bytes.
3. In another shell, run `cp k j`.
4. In the console, press `n` and `E`, type `patch`, and press Enter and `q`.
5. Run `main --journal j sample.log` again.

*The right answer:* step 4 says `Not saved:` and leaves `j` alone, so step 5 opens with the work from `k`. NOTES.md says that a journal that's replaced while the console runs can't be saved to, and its rule 12 says that what was shown as done is still done after a restart.

*What it did:* step 4 shows `1 open  4 acknowledged` and `Note: patch`, with no warning. Step 5 prints `can't use the journal: line 3 is damaged` and exits with 1, so none of the work in `j` can be reached. Changing one byte of `j` in step 3 ends the same way.

It does say `Not saved:` if the size differs, if the file is replaced by `mv`, or if this run hasn't saved anything yet.

### For the owner to decide
The first four are in README.md or NOTES.md already, and I saw each happen.
- **`E` acknowledges an error that arrives while its note is typed.** A `giant` from the next day got the note that was meant for the earlier episodes. On a port with more episodes than rows, only the counts would show that it came. This is NOTES.md's open question.
- **A note that can't be saved has to be typed again,** since its box closes at Enter.
- **A live feed whose lines end in a carriage return alone reads `No port has any errors.`,** with no warning, for as long as it's open. A serial line could send that.
- **Two limits that you've settled give no warning.** A new frame identical to a saved one comes acknowledged. A journal that loses just its last line feed opens without its last action, which can now be all of an `E`.
- **A capture that's cut in its last line's kind or detail gives a frame with the cut text,** such as `len=15` for `len=1518`, and no warning. It looks like a file with no final line feed.
- **`touch` on an existing journal, before the run's first save, stops all saving until a restart.** It says `Not saved: it has changed since it was read`, and nothing is lost.
- **An empty capture that's piped in and also named as the journal gets written to,** as in `tail -F empty.log | main --journal empty.log`. The console can't see where a pipe comes from, but rule 13 doesn't give that limit.

## 2027-01-07, at 361ba36
This second review looked where the first didn't. I found two bugs, and both need unusual input. I found none in grouping, counting or saving.

### What I tried
All of it was on the built program, in a real terminal. A pseudo-terminal stood in for a serial line.
- **Feeds:** a serial line with noise, with CR LF and unplugged; a named pipe with no writer and with several in turn; closed standard streams; and lines that only resemble frames.
- **Keys:** whole actions typed ahead in one burst, a paste in the lists, and a note and Esc during a flood of five million frames. 90,000 random keys, clicks, resizes and arrivals, with odd names, never crashed it.
- **Text:** jumps among 24 similar names, with accents and punctuation; names that look alike; and notes with control characters, bad bytes and emoji, through a restart.
- **The shell:** Ctrl-Z, `bg`, `fg` and `kill`, a pipeline and a wrapper script, a closed terminal, and 25 odd command lines.
- **The journal in use:** backed up, linked, emptied, written over by a larger one, moved and moved back, its folder renamed, and removed while a second console starts a new one. Each action was either saved or refused with `Not saved:`.
- **Size:** a million frames that load in three orders while their episode is open, on 30,000 ports while the jump box is open, all identical with a journal, and all of different kinds.

### Bugs
**1. On a serial line with its default settings, one byte of noise can lose a frame without a warning.**

1. In a second terminal, run `tty`, and then `sleep 600`. What you type there now stands for what a serial line receives.
2. In the first, run `main` on the device that `tty` printed.
3. In the second, type these three lines, where `^U` is Ctrl-U, the byte 0x15:

       1000 eth0 crc
       2000 eth1 crc ^U
       3000 eth2 crc

*The right answer:* `3 frames`, as a file of the same bytes gives, or else a warning of a bad line. README.md says that a serial line works as the file, and asks for no settings. NOTES.md's rule 7 says that no input is dropped without my being told.

*What it did:* it shows `2 ports  2 frames` and `live`, with no eth1 and no warning. The byte 0x03 does the same. On such a line I also saw that:
- A 0x04 at the start of a line ends the feed, and no later frame is read.
- All that's received is sent back to the sender. A switch's console port would take that as typing.
- Each CR LF counts as two lines, so a bad third line is reported as `Line 5`.

None of this happens after `stty -F DEVICE raw -echo`.

**2. In a long episode whose frames have many different kinds, keys take half a second each, and holding one locks the console for a minute.**

1. Make a capture whose third word has a running count, as a script that polls a port might write: `awk 'BEGIN { for (i = 0; i < 1000000; i++) print i * 10, "eth0", "crc=" i }' > counter.log`.
2. Run a release on it, wait for `ended`, and press Enter twice to see the frames.
3. Hold Down for five seconds, which is 150 presses, and then press Ctrl-C.

*The right answer:* the list keeps up and Ctrl-C ends it at once, as they do if the lines have `crc n=` in place of `crc=`. README.md puts no limit on KIND, and rule 9 asks for prompt keys.

*What it did:* it ended 54 seconds after Ctrl-C. One Down takes 0.45 s, or about 0.04 s with 100,000 kinds.

### For the owner to decide
- **A named pipe is read only until its first writer closes it, but it goes on accepting writes.** After `mkfifo p` and `main p`, I ran `echo "1000 eth1 crc" > p`, and then the same for eth2 and eth3. All three succeeded, but only the first frame was shown, and a large write hung. So a feed that restarts loses its frames, and the only sign is `ended` in the header.
- **Any line that starts with a whole number and has three words is a frame.** Times in seconds, as from `date +%s`, are taken as milliseconds, so three errors spread over an hour became one episode of `3.600s`. A footer such as `12 packets captured` made a port named `packets`. The only sign is a date in 1970.
- **Names that differ only in a control or invisible character look the same,** even when selected. `eth0` with and without a zero-width space are two ports that both read `eth0`.
