# Reviews

## 2027-01-07, of commit 3892b10
**No bug found.** The first case for the owner goes against the ticket for `fill_gaps`, but README.md and NOTES.md describe it.

### What was tried
All of it ran through the built program, over HTTP.
- 4,000 generated refreshes and their promotions, with renames, stretches, agreements, `stations`, border towns and `fill_gaps` together. Rows, findings, changes, lookalikes, counts and exit codes all matched a new model, written from README.md and NOTES.md.
- 295,000 generated names, each of whose standard spelling was its own. Quotes, line breaks and control characters in names and stations. House numbers and `fill_gaps` up to 2^63 - 1, and mistyped or repeated keys in the config.
- Pages that were cut off, short, slow, busy, compressed, redirected, too large, sent twice in one body or from another edition.
- Tables that were empty, cut short, doubled, linked or edited during a download. Six runs at once, 40 kills and a full output.
- test/large.py, 20,000 streets with a stretch and a rename each, 8,000 stretches on one street, and chains of 5,000 renames and 300 stretches. None took over 12 s.

### For the owner to decide
These are known gaps that could hurt a caller, worst first. Ranges are odd, and on Main St in Millton unless they say otherwise. CR 12 is in Fairview.

1. **Next to a stretch, a gap can be filled with a station that neither neighbor has.** This is the open question in NOTES.md. Alder lists 101-145 and 201-245 for station 1, and Birch lists the same on CR 12 for station 3. Each block has its own stretch, and an agreement for birch/3 instead of alder/1. `fill_gaps` is 49. The refresh exits 0, with these rows:

       FAIRVIEW,CO RD 12,odd,101,245,birch/3
       MILLTON,MAIN ST,odd,101,145,birch/3
       MILLTON,MAIN ST,odd,147,199,alder/1
       MILLTON,MAIN ST,odd,201,245,birch/3

   The ticket gives a gap the station that its neighbors have "in the candidate", which is birch/3, and so does NOTES.md's line on a `settled` neighbor. But the earlier ticket says that a stretch changes no station outside its numbers, and the program follows that. One stretch over all of 101-245 gives birch/3. In the same way, alder/1 fills a gap next to a stretch's `conflict`, or up to both ends of a birch/3 block that a stretch puts inside the gap. Which rule should give way?
2. **With `fill_gaps`, a block that a county drops is no longer a loss.** Alder lists 101-145 and 201-245 for station 1, and the table has Birch's 147-199 for birch/3. Birch drops that block and lowers its total. With `fill_gaps` at 49, it's `filled`, and the change is `birch/3 -> alder/1`. The refresh exits 0, and `promote` doesn't need `--allow-losses`. Should a fill that replaces another station be held back?
3. **A conflict goes away if one county drops its side.** Both counties list 101-145, and then Birch stops. The change is `none -> alder/1`, with no finding and exit code 0.
4. **A house under two names that the rules don't join has two stations, with no finding and exit code 0.** That happened with CR12 and CR 12, County Road A and CR A, North West Circle Dr and NW Circle Dr, Cañon Rd and Canon Rd, and the towns Millton and Millton Twp. It also happened with a mistyped `former`, and a mistyped `callers_only` name. Should near matches get a hint?
5. **A misspelled field sends the wrong county's station.** Birch's `"station": "1", "stationCounty": "alder"` gives birch/1 and exit code 0, even with `stations`, if that has birch/1.
6. **A table.csv that's cut short can be read as whole.** A cut between rows, or one that leaves alder/1 of alder/12, isn't called damaged. It only shows as changes.
7. **Many overlapping ranges on one side take a lot of memory.** 2,000 staggered ranges for two stations took 1.1 GB, and gave a report of 138 MB.
