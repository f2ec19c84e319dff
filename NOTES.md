# Notes

## Rules that must always hold
1. Two consecutive frames of a port are in the same episode exactly when they're at most the quiet gap apart.
2. Every frame is in exactly one episode, of its own port.
3. No episode points at a missing frame, and no frame is in a missing episode, whatever I acknowledge or remove.
4. The header's counts are right, and the acknowledged count never exceeds the total.
5. An action touches only the frames that I chose, even while others arrive, and whatever the input and the gap are after a restart. No other frame is acknowledged, taken back, given a note or left out.
   - I choose only among frames that have been drawn, which is once the screen's counts include them. One that hasn't been when a key is taken counts as arriving after that key.
   - An episode is acknowledged exactly when all of its frames are. So a new error is never hidden in an episode that I acknowledged earlier, or acknowledged for me while I type a note.
   - `E` changes nothing on any other port, and never replaces the note of a frame that's already acknowledged.
   - The one limit is that a new frame identical to a saved one that wasn't read again is taken for it.
6. No frame is lost, and no input is dropped without my being told. That includes every line written to a named pipe that I gave as FILE, whichever writer sent it. The console keeps to the pipe that it opened, and a last line with no line feed can run into the first line of a writer that follows at once.
7. The console stays prompt.
   - Large captures load quickly, and a million saved frames load in seconds.
   - Keys stay prompt in a flood, and `a` and `y` work at the first press. They're as prompt among an episode's frames with a million kinds as with one, also while frames arrive.
   - Frames appear without my pressing anything, also while a dialog is open or a key is held down.
   - Acknowledging an ordinary episode is prompt, and `E` takes a second or two at most on a port with 100,000 open episodes, with or without a journal.
8. I can read which port I'm about to act on. The selected port's whole name is on the screen unless it's wider than the screen, and the removal dialog shows it whole.
9. With a journal, whatever the screen showed as done is still done after a restart, however the console ended. An action that a crash cuts short is lost whole, and one that can't be saved doesn't happen. There are three limits.
   - A change to the journal that keeps its size can be missed, if it comes during a save or within a tick of the disk's clock after one, or moves none of the file's times. Later work is then shown as done, and the next start refuses the journal.
   - A journal that has lost its end opens without the actions that were there, and with no warning.
   - If a failing disk won't let a failed save be cut off, that action may show as done after a restart.
10. The capture is never changed, and neither is a file that's refused as a journal. Without a journal, nothing is saved. The one limit is that an empty capture that's piped in and also named as the journal gets written to.
11. Journals that earlier versions wrote still open, with all of their work.

## Other rules
- The program doesn't read pcap.
- Frames are consecutive by time, and not by arrival. One that arrives late goes where its timestamp puts it, and may join two episodes into one.
- A removed port that reports another error comes back, with only the new frames.
- Frames are recognized by the millisecond, and by the exact bytes of their kind and detail, even bytes that aren't UTF-8 and so look alike.
- A frame that's removed in this run isn't counted as left out. Both it and one that's left out still count among their identical frames.
- A key that would change no frame saves nothing, so it neither brings up `Not saved:` nor clears it.
- A journal that's moved, replaced, cut or added to while the console runs can't be saved to.
- With a journal, `E` is one action, so all of its episodes are saved or none is.
- Any kind of white space is dropped from a note's ends.
- A bad line is skipped. The screen counts those lines, and gives the number of the first and what's wrong with it.
- A line ends in LF or CR LF, and one with a carriage return in the middle is bad, even if it's a comment. A live feed's line isn't taken until it has ended, so a feed that has only carriage returns shows nothing until it closes.
- Times run from the year 0 to 9999, are rounded down to a millisecond, and are shown in UTC.
- Two identical lines are two frames. Frames of the same millisecond are listed as they arrived.
- A port's name is case-sensitive, but ports are listed without regard to case, and with eth2 before eth10.
- A name that doesn't fit keeps its start and its end, with `…` between them. Each gets half of the room, and the start gets any odd column. A character is never split, so a wide one may leave a column unused.
- A jump matches the typed letters in order, anywhere in a whole name. It ignores accents, and case unless I type a capital, but a port's whole name is always the best match.
- The selection stays on its port, episode and frame as others arrive. Choosing a port selects its first open episode, or its first episode if none is open.
- The selected frame's kind and detail get up to four rows under the list, and the rest isn't shown.
- `n`, `p`, `/`, `d` and `E` don't work while an episode's frames are shown.
- A named pipe's line numbers run on from one writer to the next.
- A file is read up to the size that it had at the start. The header says `live` until the input ends, and then `ended` or `failed`, and the screen stays up.
- The exit code is 0 after `q`, 130 after Ctrl-C, 1 if the input couldn't be read, the journal is refused or there's no terminal, and 2 for a wrong command line, which includes naming a device as FILE.
