# Notes

## Open questions
None.

## Rules that must always hold

### One house, one station
1. No address has two stations in a table, even if the counties chose different spellings that README.md gives for one name. A house that stretches join has one station, or none, under all of its names.
2. Names that match go on matching when a spelling rule is added, and a name as the candidate spells it is its own standard spelling.

### Which station it gets
3. A claim on one side of a street never gives a station to the other side's numbers.
4. When stations claim the same address, only a declared boundary agreement picks one, and a stretch never does. Otherwise the conflict is reported.
5. When the config lists the stations, the candidate names no other. Leaving a station off that list never hands its addresses to another station.
6. Outside its own side and numbers, a stretch changes no listed address's station, and never moves any address from one station to another.
7. Filling never changes the station or the finding of an address that a county lists. A filled number between two listed ones has the station that both have in the candidate.

### What's reported
8. Every listed address either has a station or is reported. So is every gap between listed addresses, even if it's filled.
9. Every address whose station would change is listed, and no other is.
10. A refresh never exits with 0 while the config has a name that neither county lists. That's a name that renames finally lead to, a stretch's name under which none of its numbers is listed, unless it's marked `callers_only`, or an agreement's name that no stretch has either. Numbers that a name only has through a stretch don't count as listed.
11. A lookalike changes no row, count or exit code.

### The files
12. A partial download never replaces the last complete table, or the last candidate.
13. A refresh never changes the table in use. Only the candidate that was reviewed is promoted, it makes only the changes that its report listed, and it takes no address's station away without `--allow-losses`.

## Other rules

### Downloads
- A page gets four tries of up to 60 s each, if the connection fails or the server is busy. It isn't tried again if the server asks for a wait of over four minutes, or if it's cut off and the server gave no length. A page of over 16 MB is refused.
- A download stops at the first page that repeats a segment's id, whether from an earlier page or its own. The message names the id, whatever else is wrong with that page's county, edition or total.
- A listing with no segments, or with no house numbers, counts as a failed download.

### Segments
- One unreadable segment with houses stops the refresh, because leaving it out could hide a conflict. Even in a segment with no houses, every field has to be well formed and not misspelled.
- Each misspelled field has its own message. Unicode's other spaces and dashes count as spaces and hyphens there. A side's field on a segment, such as `Station`, is just an unknown one, and so is `Left` in a side.
- Station codes and county names are compared exactly. Spaces around a segment's `station` and `station_county` are dropped.

### The config
- A `stations`, `stretches`, `border_towns` or `fill_gaps` of null is refused.
- An entry in `stations` is cut at its first slash, and neither part can be blank, so alder/N/A is one and alder/ isn't.
- `fill_gaps` is written like the config's other numbers, in plain digits and below 2^63, so 49.0 and 1e2 are refused.

### Spellings and former names
- An ordinal can be partly in digits, so Twenty 1st St is `21ST ST`. One in words counts as a route's number, so CR First is `CO RD 1ST`.
- C.R.12 stays apart from CR 12, as do Twentyfirst from 21st, U.S.Hwy 9 from U.S. Hwy 9, South Loop West from S Loop West, and North West Circle Dr from NW Circle Dr.
- A former name applies to the whole street within one town, and can lead on through later renames. It can't have two current names, or lead back to itself.
- A rename between two spellings of one name is ignored, so it's never an `unlisted_name`.

### Conflicts and agreements
- Two stations of the same county that claim an address are a conflict too, and an agreement can settle it. A listing with no station doesn't conflict with one that names a station.
- An agreement never gives a station to numbers that the station doesn't claim. One for numbers that nobody lists is ignored, except inside a gap or as an `unlisted_name`.

### Stretches and filling
- Stretches can share an id. One whose only names are a street's former and current ones is accepted, and joins nothing.
- Stretches that overlap or touch act as one, so a finding isn't split where they meet. Filling is the exception, since only a number's own stretches choose its station.
- A stretch doesn't list houses, so numbers in it that nobody lists get no row, unless they're filled. Each name's gaps are found from its own numbers and those that it has through stretches. Filled numbers aren't listed either, so they never bound a gap or clear an `unlisted_name`.
- In a gap, an agreement that a stretch brings from another name only stops the fill of numbers that the stretch has.

### The report
- Findings are given under a street's current name, and under each current name that a stretch joins to it. Changes compare the tables' rows as they're spelled, so a renamed street's are listed under each of its names.
- A finding's line names each segment and agreement on its numbers once, however many stretches lead to it, and doesn't say under which name it was listed. A segment whose left and right both have the numbers is named for each. A `filled` line names no agreement.
- For unlisted names, a house with no station counts as listed, and a 0 to 0 side doesn't. Each stretch is checked by its own numbers, and for one on `both` sides, a house on either side is enough. If it has a street twice, in two spellings or under a former name, it's only spared if both are marked `callers_only`.
- Unlisted names are sorted by town and street, then with a rename's first and agreements' last, and then by id. Ids sort as text, so S-10 comes before S-2.
- Lookalikes are sorted by town, street, side and first number, and then by the other town. A number with no station in either town is never one, and a border town that nobody lists isn't reported.

### The tables' folder
- Promoting a candidate that's already the table succeeds, and changes nothing. A table that's edited by hand needs a new refresh, whose report lists the edit being undone.
- table.csv and candidate.csv can be links to files within the folder. A link to nothing or out of the folder is refused with exit code 4, and so are two names that lead to one file.
