# Reviews

## 2027-01-07, at f20abcc
A second review, of what the one below passed over, which is mostly the picture. One new bug: a circle
can hide another. The bug below, in `chart --out`, is still there.

### What was tried
- About ten charts seen in a browser, among them 288 trains on 17 stations with an extra that waits,
  stations close together, conflicts close together, and a window of one second.
- 1,227 random timetables, each moved round the clock, turned end for end and listed in reverse order.
  The conflicts and windows stayed the same. A line through up to three of each chart's shaded bands
  was read from the SVG and pasted in as a train, and none added a conflict.
- The limits, among those: headways of 1s and 12h, stops and runs a second under 12 hours, stations
  1 m to 10^12 km apart, 2^56 passing tracks, and views of one second to a day at `--scale` 1 and 120.
  Nothing panicked, and every SVG was well formed.
- Each way of writing `--out`, repeated options, closed and full outputs, and a save that fails half
  way, which leaves the old chart whole. Control characters in the table of conflicts.
- README.md's warning about large charts. An extra with 300 stations and `wait 11h`, among 300 trains,
  took under 3 s and 400 MB of memory, and made 28 MB of SVG.

### Bug: an impossible overtake's circle is hidden under a lesser conflict's

    headway 3m
    station 0 Ash
    station 30 Birch
    station 60 Cedar
    train A
      06:00 Ash
      06:15 06:25 Birch
      06:40 Cedar
    train B
      06:10 Ash
      06:30 Cedar
    train C
      06:06 Cedar
      06:16 06:18 Birch
      06:28 Ash
    train D
      06:10 Cedar
      06:20 06:21 Birch
      06:31 Ash

Run `chart` on that, and open it in a browser. There are two conflicts at Birch at 06:20, one in each
direction: 1 is "B overtakes A with no passing track", and 2 is "D finds no free track".

- **Right answer:** a red circle and the number 1 can be seen at Birch, as they can without C and D.
  NOTES.md's rule 7 says that no conflict is lost on its way to the circles, and that "an impossible
  overtake is always shown as one".
- **What it did:** the plot shows one circle, in the colour of "No free track", with the number 2.
  There's no red in the plot, and no 1. Both circles are in the SVG, at the same point, so a closer
  view with `--from` and `--to` doesn't help. `check` and the list under the chart do have both.
- **Two trains are enough,** if one overtakes just before the other leaves. Drop C and D, have A leave
  Birch at 06:20, and run B from Ash at 06:09 to Cedar at 06:30:58. B overtakes at 06:19:59, and all
  that can be seen is an orange "Too close", number 2. An overtake just short of a station loses its
  number too, and all but a sliver of its red.

### For the owner to decide
1. **Should a station's name be joined to its line when it's been moved?** Names that would overlap
   are moved apart, with nothing to show which line is whose. With stations at km 0, 470, 480, 484,
   486, 490 and 492, the name of 490 is level with the line of 480, and that of 486 is beside the line
   of 470. A planner would read a stop or a circle there at the wrong station. Neither README.md nor
   NOTES.md mentions this.

## 2027-01-07, at 1b1d36b
One bug, in saving a chart. No wrong conflict, window or path was found for a well-written timetable.

### What was tried
- 2,000 random timetables against a brute-force model written for this review, with many ties, both
  directions, midnight, waits and all twelve steps. It compared `check`'s exit code, the overtakes,
  the ends of windows, and `path --round` with and without `--at`. Each path was pasted back.
- Odd steps, distances and names (markup, control characters, names like times or keywords), CR LF,
  a file given twice, a file cut short at every byte, and each command's output piped back in.
- `--out` through links, to a pipe, a folder and a timetable. Two charts with waits, seen in a browser.
- 1,000 trains and 50 stations, with up to 280,000 conflicts: under 5 s. 5,000 trains: under 15 s.

### Bug: `chart --out` destroys a timetable that has a mistake in it

    sed 's/22:33 /22:3 /' examples/late-evening.txt > draft.txt    # One typo, in 95 lines.
    tmp/main chart examples/late-evening.txt --out draft.txt

- **Right answer:** exit with 2 and leave draft.txt alone, as it does without the typo. NOTES.md says
  that `chart` "refuses to save over any file that holds a timetable", and a draft is still the
  planner's work.
- **What it did:** replaced draft.txt with the SVG, printed nothing and exited with 0. The same happens
  if the draft is mended on its way in: `sed … draft.txt | tmp/main chart - --out draft.txt`.

### For the owner to decide
The examples have `headway 3m`, and stations Ash, Birch, Cedar and Dale at km 0, 30, 60 and 90.

1. **Should a class or a name that looks like a slip be refused?** They're free text, so these are
   accepted without a word, and change the answer:
   - `train B 06:01 Ash`, then `06:14 Birch` and `06:24 Cedar` on lines of their own. "06:01 Ash"
     becomes B's class, and B starts at Birch. With a train A that leaves Ash at 06:00 and reaches
     Cedar at 06:20, `check` says "no conflicts" and exits with 0, though B is 1m behind A at Ash.
   - `extra X1 Stopping wait 10m` gives the extra no allowance, so its yellow windows are missing.
   - `station 30 Birch Passing 1` has no passing track. It's refused only if a train names Birch.
2. **Should a lone CR end a line, or be refused?** It counts as a space. In a file with mixed line
   ends, `# Down\rtrain A\r06:00 Ash\r06:10 Birch\n` is all one comment. A is lost, and with a train B
   1m behind it `check` says "1 train … no conflicts". A file with only CRs is refused.
3. **Should `path --round` say when rounding costs the slot?** With trains that leave Ash at 05:57:20
   and 06:03:40, and an extra at 06:00, all taking 10m to Birch, `path` gives 06:00:20. With
   `--round 1m` it gives 06:07:00, behind the second train, with no remark. NOTES.md allows this.
4. **Should an overtake by running side by side be called one?** A runs Ash 06:00, Birch 06:15, Cedar
   06:25, Dale 06:40, and B runs 06:05, 06:15, 06:25, 06:35. B gets ahead with no passing track, and is
   marked only "too close" and "no free track". README.md names this gap, and `check` does exit with 1.
