# Reviews

## 2027-01-07, at d1e5dae
I found one bug, which is narrow, and none in grouping, counting or `E`.

### What I tried
All of it was on the built program, in a real terminal.
- **Actions:** 836 random steps of `a`, `e`, `u`, `E`, `d` and arrivals on a live feed, with ties, identical frames and frames that came while a note was typed. They ran through 70 kills and changes of gap, and the screen always agreed with a model of my own.
- **The journal:** moved, removed, replaced, added to and written over while in use; cut short; reached by links; a folder, a pipe, a device or the capture; and a save that hit a limit on file size.
- **Input:** odd times, leap seconds, control characters, a capture emptied while it loaded, and the program piped into itself.
- **The screen:** clicks, the wheel and slow pastes in dialogs, Ctrl-Z in the middle of a note, jumping among similar names, and sizes down to 1 by 1.
- **Size:** with a journal, `E` took 0.05 s on 100,000 episodes and 0.25 s on a million. A journal of three million frames reopened in 6 s. 30,000 ports, a 5 MB line and a 5 KB note on a million frames were all prompt.

### Bugs
**1. If the journal is written over in use by a file of the same size, later work is shown as done, and then the journal won't open.**

With no `j` or `k` yet:
1. Run `main --journal k sample.log`. Press `E`, type `optic`, and press Enter and `q`.
2. Run `main --journal j sample.log`. Press `E`, type `cable`, press Enter, and leave it running. Both files now have 430 bytes.
3. In another shell, run `cp k j`.
4. In the console, press `n` and `E`, type `patch`, and press Enter and `q`.
5. Run `main --journal j sample.log` again.

*The right answer:* step 4 says `Not saved:` and leaves `j` alone, so step 5 opens with the work from `k`. NOTES.md says that a journal that's replaced while the console runs can't be saved to, and its rule 12 says that what was shown as done is still done after a restart.

*What it did:* step 4 shows `1 open  4 acknowledged` and `Note: patch`, with no warning. Step 5 prints `can't use the journal: line 3 is damaged` and exits with 1, so none of the work in `j` can be reached. Changing one byte of `j` in step 3 ends the same way.

It does say `Not saved:` if the size differs, if the file is replaced by `mv`, or if this run hasn't saved anything yet.

### For the owner to decide
The first four are in README.md or NOTES.md already, and I saw each happen.
- **`E` acknowledges an error that arrives while its note is typed.** A `giant` from the next day got the note that was meant for the earlier episodes. On a port with more episodes than rows, only the counts would show that it came. This is NOTES.md's open question.
- **A note that can't be saved has to be typed again,** since its box closes at Enter.
- **A live feed whose lines end in a carriage return alone reads `No port has any errors.`,** with no warning, for as long as it's open. A serial line could send that.
- **Two limits that you've settled give no warning.** A new frame identical to a saved one comes acknowledged. A journal that loses just its last line feed opens without its last action, which can now be all of an `E`.
- **A capture that's cut in its last line's kind or detail gives a frame with the cut text,** such as `len=15` for `len=1518`, and no warning. It looks like a file with no final line feed.
- **`touch` on an existing journal, before the run's first save, stops all saving until a restart.** It says `Not saved: it has changed since it was read`, and nothing is lost.
- **An empty capture that's piped in and also named as the journal gets written to,** as in `tail -F empty.log | main --journal empty.log`. The console can't see where a pipe comes from, but rule 13 doesn't give that limit.
