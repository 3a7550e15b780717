# Reviews

## 2027-01-07, of commit 3892b10
**No bug found.** The first case for the owner goes against the ticket for `fill_gaps`, but README.md and NOTES.md describe it.

### What was tried
All of it ran through the built program, over HTTP.
- 4,000 generated refreshes and their promotions, with renames, stretches, agreements, `stations`, border towns and `fill_gaps` together. Rows, findings, changes, lookalikes, counts and exit codes all matched a new model, written from README.md and NOTES.md.
- 295,000 generated names, each of whose standard spelling was its own. Quotes, line breaks and control characters in names and stations. House numbers and `fill_gaps` up to 2^63 - 1, and mistyped or repeated keys in the config.
- Pages that were cut off, short, slow, busy, compressed, redirected, too large, sent twice in one body or from another edition.
- Tables that were empty, cut short, doubled, linked or edited during a download. Six runs at once, 40 kills and a full output.
- test/large.py, 20,000 streets with a stretch and a rename each, 8,000 stretches on one street, and chains of 5,000 renames and 300 stretches. None took over 12 s.

### For the owner to decide
These are known gaps that could hurt a caller, worst first. Ranges are odd, and on Main St in Millton unless they say otherwise. CR 12 is in Fairview.

1. **Next to a stretch, a gap can be filled with a station that neither neighbor has.** This is the open question in NOTES.md. Alder lists 101-145 and 201-245 for station 1, and Birch lists the same on CR 12 for station 3. Each block has its own stretch, and an agreement for birch/3 instead of alder/1. `fill_gaps` is 49. The refresh exits 0, with these rows:

       FAIRVIEW,CO RD 12,odd,101,245,birch/3
       MILLTON,MAIN ST,odd,101,145,birch/3
       MILLTON,MAIN ST,odd,147,199,alder/1
       MILLTON,MAIN ST,odd,201,245,birch/3

   The ticket gives a gap the station that its neighbors have "in the candidate", which is birch/3, and so does NOTES.md's line on a `settled` neighbor. But the earlier ticket says that a stretch changes no station outside its numbers, and the program follows that. One stretch over all of 101-245 gives birch/3. In the same way, alder/1 fills a gap next to a stretch's `conflict`, or up to both ends of a birch/3 block that a stretch puts inside the gap. Which rule should give way?
2. **With `fill_gaps`, a block that a county drops is no longer a loss.** Alder lists 101-145 and 201-245 for station 1, and the table has Birch's 147-199 for birch/3. Birch drops that block and lowers its total. With `fill_gaps` at 49, it's `filled`, and the change is `birch/3 -> alder/1`. The refresh exits 0, and `promote` doesn't need `--allow-losses`. Should a fill that replaces another station be held back?
3. **A conflict goes away if one county drops its side.** Both counties list 101-145, and then Birch stops. The change is `none -> alder/1`, with no finding and exit code 0.
4. **A house under two names that the rules don't join has two stations, with no finding and exit code 0.** That happened with CR12 and CR 12, County Road A and CR A, North West Circle Dr and NW Circle Dr, Cañon Rd and Canon Rd, and the towns Millton and Millton Twp. It also happened with a mistyped `former`, and a mistyped `callers_only` name. Should near matches get a hint?
5. **A misspelled field sends the wrong county's station.** Birch's `"station": "1", "stationCounty": "alder"` gives birch/1 and exit code 0, even with `stations`, if that has birch/1.
6. **A table.csv that's cut short can be read as whole.** A cut between rows, or one that leaves alder/1 of alder/12, isn't called damaged. It only shows as changes.
7. **Many overlapping ranges on one side take a lot of memory.** 2,000 staggered ranges for two stations took 1.1 GB, and gave a report of 138 MB.

## 2027-01-07, a second review, of commit 1a03f04
**Two bugs found.** The first gives a wrong table without warning, but only for rare names. The second is small. The review above still stands, and this one looked where it didn't.

### Bugs
1. **A number from 2 to 9 runs into an ordinal that follows it, which makes another street.** Ranges are odd and in Millton, and the config has only the counties.

   | Input | The right answer | What the program did |
   |-|-|-|
   | Alder lists CR 2 Third St 1-99 for station 1. Birch lists Oak St 1-9 | A row for `CO RD 2 3RD ST` | Exit code 0, and the row is for `CO RD 23RD ST` |
   | Alder lists Pier 3 Second St 1-99 for station 1. Birch lists Pier 32nd St 1-99 for station 3 | Exit code 0, and rows for `PIER 3 2ND ST` and `PIER 32ND ST` | Exit code 1, a `conflict` on `PIER 32ND ST`, and no row for either street |
   | The same, but Birch lists 101-199 | The same two streets | Exit code 0, and `PIER 32ND ST` also has 1-99, for alder/1. The other street has no row |

   No rule in README.md joins these words, and it says that other spellings count as different streets. NOTES.md allows Twenty 1st for `21ST`, but 2 isn't Twenty. It happens for all 72 pairs of 2 to 9 with First to Ninth, whether the ordinal is in words or digits, and in towns too: Ward 2 First District is `WARD 21ST DISTRICT`. Route 1 First Ave, Route 9 Tenth Ave and Hwy 12 3rd St come out right.
2. **A folder that's given as `tables/.` is refused.** With an existing folder, `refresh --tables tables/.` should work, as it does with `tables`, `tables/./` and `.`. It exits 4 with `"(an invalid path, such as one with a name that's empty, . or .., or contains a slash)": the path or the operation is invalid`. So does `promote`. Nothing is lost.

### What was tried
All of it ran through the built program.
- Spellings, against the answer that README.md gives: every name of up to four words from a list of 24 (346,200 names), and 100,000 built from a known standard spelling, each as a street and as a town. Bug 1 was the only mismatch.
- The command line: odd folder names, a linked folder, a config that's linked or piped, forms such as `--allow-losses=false`, mangled ids, and closed or non-blocking outputs.
- Tables as a spreadsheet might save them, with a byte-order mark, CR LF, blank rows, added columns or 99.0. Hard links, a pipe or a folder in a file's place, and a limit on file size.
- 36 odd pages of JSON, with repeated keys, wrong types, deep unknown fields and bad UTF-8. URLs with queries, unusual statuses, chunks, damaged gzip, HTTPS with trusted and untrusted certificates, and signals during a download.
- A table of 1.2 million rows, refreshed, promoted and refreshed again. 50,000 agreements on one street, 100,000 stations, 62,000 pairs of border towns, 200,000 ramps and 60,000 unreadable segments. None took over 12 s.

### For the owner to decide
These are known gaps that aren't in the list above, worst first.

1. **A misspelled `left` or `right` hides a conflict.** Alder lists Main St even 2-98 for station 1, and Birch lists the same for station 3 under the key `Right`. Birch's segment is taken for one with no houses, so alder/1 gets them, with no finding and exit code 0. Should the report count the segments that have no houses?
2. **A mistyped agreement is ignored, and the gap that it guards is filled.** Alder lists Main St odd 101-145 and 201-245, and `fill_gaps` is 49. An agreement on 147-199 for birch/3 keeps that a `gap`. If its street is Mian St, the gap is `filled` for alder/1, with exit code 0. Should an agreement on a street that nobody lists be an `unlisted_name`, as a rename or a stretch is?
3. **A former name that's given to a new street joins the two.** Mill Rd is declared a former name of King Blvd, which has odd 1-99 for alder/1. A new Mill Rd has 101-199 for alder/2. Each name gets both rows, with no finding and exit code 0.
4. **A long report that's left open in a pager holds up other runs.** While a refresh's 2.7 MB report went unread, `promote` waited for all 70 s, and logged that it was waiting. Should the folder be released before the report is printed?
