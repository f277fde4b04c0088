# Reviews

## 2027-01-07, at 1b1d36b
One bug, in saving a chart. No wrong conflict, window or path was found for a well-written timetable.

### What was tried
- 2,000 random timetables against a brute-force model written for this review, with many ties, both
  directions, midnight, waits and all twelve steps. It compared `check`'s exit code, the overtakes,
  the ends of windows, and `path --round` with and without `--at`. Each path was pasted back.
- Odd steps, distances and names (markup, control characters, names like times or keywords), CR LF,
  a file given twice, a file cut short at every byte, and each command's output piped back in.
- `--out` through links, to a pipe, a folder and a timetable. Two charts with waits, seen in a browser.
- 1,000 trains and 50 stations, with up to 280,000 conflicts: under 5 s. 5,000 trains: under 15 s.

### Bug: `chart --out` destroys a timetable that has a mistake in it

    sed 's/22:33 /22:3 /' examples/late-evening.txt > draft.txt    # One typo, in 95 lines.
    tmp/main chart examples/late-evening.txt --out draft.txt

- **Right answer:** exit with 2 and leave draft.txt alone, as it does without the typo. NOTES.md says
  that `chart` "refuses to save over any file that holds a timetable", and a draft is still the
  planner's work.
- **What it did:** replaced draft.txt with the SVG, printed nothing and exited with 0. The same happens
  if the draft is mended on its way in: `sed … draft.txt | tmp/main chart - --out draft.txt`.

### For the owner to decide
The examples have `headway 3m`, and stations Ash, Birch, Cedar and Dale at km 0, 30, 60 and 90.

1. **Should a class or a name that looks like a slip be refused?** They're free text, so these are
   accepted without a word, and change the answer:
   - `train B 06:01 Ash`, then `06:14 Birch` and `06:24 Cedar` on lines of their own. "06:01 Ash"
     becomes B's class, and B starts at Birch. With a train A that leaves Ash at 06:00 and reaches
     Cedar at 06:20, `check` says "no conflicts" and exits with 0, though B is 1m behind A at Ash.
   - `extra X1 Stopping wait 10m` gives the extra no allowance, so its yellow windows are missing.
   - `station 30 Birch Passing 1` has no passing track. It's refused only if a train names Birch.
2. **Should a lone CR end a line, or be refused?** It counts as a space. In a file with mixed line
   ends, `# Down\rtrain A\r06:00 Ash\r06:10 Birch\n` is all one comment. A is lost, and with a train B
   1m behind it `check` says "1 train … no conflicts". A file with only CRs is refused.
3. **Should `path --round` say when rounding costs the slot?** With trains that leave Ash at 05:57:20
   and 06:03:40, and an extra at 06:00, all taking 10m to Birch, `path` gives 06:00:20. With
   `--round 1m` it gives 06:07:00, behind the second train, with no remark. NOTES.md allows this.
4. **Should an overtake by running side by side be called one?** A runs Ash 06:00, Birch 06:15, Cedar
   06:25, Dale 06:40, and B runs 06:05, 06:15, 06:25, 06:35. B gets ahead with no passing track, and is
   marked only "too close" and "no free track". README.md names this gap, and `check` does exit with 1.
