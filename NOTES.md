# Notes

## Open questions
None.

## Rules that must always hold
1. No address has two stations in a table.
2. When stations claim the same address, only a declared boundary agreement picks one. Otherwise the conflict is reported.
3. A claim on one side of a street never gives a station to the other side's numbers.
4. Every listed address either has a station or is reported, and so is every gap between listed addresses.
5. Every address whose station would change is listed, and no other is.
6. A partial download never replaces the last complete table, or the last candidate.
7. An address never gets two stations because the counties chose different spellings that README.md gives for one name.
8. Names that match go on matching when a spelling rule is added, and a name as the candidate spells it is its own standard spelling.
9. A refresh never changes the table in use. Only the candidate that was reviewed is promoted, it makes only the changes that its report listed, and it takes no address's station away without `--allow-losses`.
10. A refresh never exits with 0 while a declared rename finally leads to a name that neither county lists.
11. When the config lists the stations, the candidate names no other, and every listed address that's left out is reported.
12. Leaving a station off that list never hands its addresses to another station.
13. A house that stretches join has one station, or none, under all of its names.
14. Outside its own side and numbers, a stretch changes no listed address's station, and never moves any address from one station to another. It never settles a conflict.
15. A refresh never exits with 0 while a stretch has a name, not marked `callers_only`, under which neither county lists any of its numbers. Numbers that a name only has through a stretch don't count, here or in rule 10.
16. A lookalike changes no row, count or exit code.
17. Filling never changes the station or the finding of an address that a county lists.
18. Every gap that's filled is reported.
19. A filled number between two listed ones has the station that both have in the candidate.
20. A refresh never exits with 0 while an agreement's name is one that neither county lists and no stretch has.

## Other rules
- Both counties serve the paged JSON in README.md, with no sign-in. A mistake that isn't refused, such as `station_cnty`, gives the listing county's station. That's only reported if `stations` is given and doesn't have that station.
- A misspelled field is refused even where there are no houses, and each has its own message. Unicode's other spaces and dashes count as spaces and hyphens there. A side's field on a segment, such as `Station`, is just an unknown one, and so is `Left` in a side.
- An address is a town, a street and a number. If the counties give a border address different towns, such as Millton and Millton Twp, it's two addresses, and no conflict is found unless a stretch joins them.
- CR12, C. R. 12 and C.R.12 stay apart from CR 12, as do Twentyfirst from 21st, U.S.Hwy 9 from U.S. Hwy 9, and South Loop West from S Loop West. Each gets its own station, with no finding.
- An unsettled conflict is left out, and doesn't keep its old station. So `promote` needs `--allow-losses` if the address has a station today.
- One unreadable segment with houses stops the refresh, because leaving it out could hide a conflict. A segment with no houses can do without its names, but any field that it has must still be well formed.
- A listing that has shrunk is accepted if its total matches. When a county drops its side of a conflict that way, the other's station gets the address. It shows as a change, but not as a loss.
- A refresh has no limit on its size or time, and other runs wait for the folder meanwhile. Thousands of overlapping ranges on one side of a street take gigabytes, and if they conflict, each finding names all its segments. A segment in a stretch costs as much again for each name that it's joined to.
- A listing with no segments, or with no house numbers, counts as a failed download.
- A download stops at the first page that repeats a segment's id, whether from an earlier page or its own. The message names the id, whatever else is wrong with that page's county, edition or total.
- Two stations of the same county that claim an address are a conflict too, and an agreement can settle it.
- A listing with no station doesn't conflict with one that names a station.
- Station codes and county names are compared exactly. Spaces around a segment's `station` and `station_county` are dropped.
- An entry in `stations` is cut at its first slash, and neither part can be blank, so alder/N/A is one and alder/ isn't. A `stations` of null is refused like an empty list.
- An `unknown_station` line names any agreement on its numbers, as the other findings' lines do.
- An agreement never gives a station to numbers that it doesn't claim. One for numbers that nobody lists is ignored, except inside a gap or as an `unlisted_name`. A stretch that has its name spares it that line, whatever the stretch's side and numbers.
- A side of a street that neither county lists isn't a gap, since many streets have houses on one side only.
- An ordinal in words counts as a route's number, so CR First is `CO RD 1ST`.
- An ordinal can be partly in digits, so Twenty 1st St is `21ST ST`.
- A former name applies to the whole street within one town, and can lead on through later renames. It can't have two current names, or lead back to itself.
- A rename between two spellings of one name is ignored, so it's never an `unlisted_name`.
- Unlisted names are sorted by town and street, then with a rename's first and agreements' last, and then by id. Each line is given once. Ids sort as text, so S-10 comes before S-2. A house with no station counts as listed, and a 0 to 0 side doesn't.
- Stretches can share an id. Each is checked for unlisted names by its own numbers, and for one on `both` sides, a house on either side is enough.
- If a stretch has a street twice, in two spellings or under a former name, it's only spared an `unlisted_name` if both are marked `callers_only`.
- A stretch whose only names are a street's former and current ones is accepted, and joins nothing.
- Stretches that overlap or touch act as one, so a finding isn't split where they meet. Filling is the exception, since only a number's own stretches choose its station. A finding's line names a segment or an agreement once, however many stretches lead to it, and doesn't say under which name it was listed. As without stretches, a segment whose left and right both have the numbers is named for each.
- A stretch doesn't list houses, so numbers in it that nobody lists get no row, unless they're filled. Each name's gaps are found from its own numbers and those that it has through stretches. Filled numbers aren't listed either, so they never bound a gap or clear an `unlisted_name`.
- An agreement that a stretch brings from another name can settle a conflict, like any other agreement. In a gap, it only stops the fill of numbers that the stretch has.
- Lookalikes are sorted by town, street, side and first number, and then by the other town. A number with no station in either town is never one, and a border town that nobody lists isn't reported.
- A `stretches`, `border_towns` or `fill_gaps` of null is refused.
- `fill_gaps` is written like the config's other numbers, in plain digits and below 2^63, so 49.0 and 1e2 are refused.
- A `filled` line names no agreement, even if one for its station covers the numbers. A neighbor that's `settled` or `against_agreement` counts with the station that it has in the candidate.
- Findings are given under a street's current name, and under each current name that a stretch joins to it. Changes compare the tables' rows as they're spelled, so a renamed street's are listed under each of its names.
- Promoting a candidate that's already the table succeeds, and changes nothing. A table that's edited by hand needs a new refresh, whose report lists the edit being undone.
- The tables' folder has to exist. If it has no table.csv, every range is listed as new.
- table.csv and candidate.csv can be links to files within the folder. A link to nothing or out of the folder is refused with exit code 4, and so are two names that lead to one file.
- Runs on the same folder take turns.
- A page gets four tries of up to 60 s each, if the connection fails or the server is busy. It isn't tried again if the server asks for a wait of over four minutes, or if it's cut off and the server gave no length. A page of over 16 MB is refused.
