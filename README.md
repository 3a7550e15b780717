# Street Ranges Across Counties

Downloads two counties' street listings and assembles them into one dispatch lookup table. It reconciles abbreviations, former street names, reversed segments and houses that go by two names, reports the house numbers that have no station or more than one, and lists every range whose station would change.

## Try it
`stet build` writes the program to tmp/main, and `stet release` to out/. example/serve.py stands in for the counties for ten minutes.

    stet build
    python3 example/serve.py &
    mkdir -p tmp/tables
    tmp/main refresh --tables tmp/tables --config example/config.json

`refresh` writes candidate.csv in the folder, and compares it with table.csv, the table in use, which it never changes. Its report has lines like these:

    conflict: MILLTON, KING BLVD, odd 91-99: alder segment A2 names alder/2; birch segment B2 names birch/3
    gap: MILLTON, N MAIN ST, odd 51-59
    change: MILLTON, CO LINE RD, odd 251-299: none -> birch/1
    candidate: 8256a9d788b75bc6-0a333c8b723ba157

Once you've reviewed it, make that candidate the table:

    tmp/main promote --tables tmp/tables --candidate 8256a9d788b75bc6-0a333c8b723ba157

`promote` refuses if the candidate or the table in use has changed since the refresh that gave that id, so it only makes the changes that you reviewed. It also refuses a candidate that would take an address's station away, unless you add `--allow-losses`.

| Finding | The numbers | In the candidate |
|-|-|-|
| `conflict` | are claimed by several stations | left out |
| `unassigned` | are listed with no station | left out |
| `gap` | aren't listed, though lower and higher ones on that side are | left out |
| `settled` | are claimed by several stations, and an agreement picks one | the agreement's station |
| `against_agreement` | are claimed by one station, and an agreement names another | the station that claims them |
| `unknown_station` | are claimed by one station, which isn't in the config's `stations`, whatever an agreement names | left out |
| `filled` | would be a `gap`, but are [filled](#filling-gaps) | their neighbors' station |

After those findings comes a line such as `unlisted_name: MILLTON, KIGN BLVD` for each name that the config's renames finally lead to, if neither county lists a house under that very name in that town. The rename's `town` or `current` may be mistyped, which would hide a conflict. This finding doesn't change the candidate, and it has two limits:
- A mistyped `former` isn't caught.
- A rename that no county has taken up yet is reported too, unless you declare it the other way round, with the new name as `former`.

A [stretch](#stretches) can have an `unlisted_name` too. So can an agreement, if neither county lists any house on its street in its town, and no stretch has that name. Former names count as their current one, which the line gives, as in `unlisted_name: MILLTON, MIAN ST: agreement G-1`. **An agreement with the wrong numbers, or on another real street, isn't caught.**

Then come any [lookalikes](#lookalikes), which are only hints, and then the changes.

| Exit code | Meaning |
|-|-|
| 0 | Done |
| 1 | The candidate was written, and has findings other than `settled` and `filled` |
| 2 | The command line or the config is wrong |
| 3 | A listing was incomplete or unreadable, so nothing was written |
| 4 | A table is damaged or wrongly linked, or a file or the output couldn't be read or written. It's safe to run the command again |
| 5 | The promotion was refused |

## Formats
**The config** names the two counties, former street names and boundary agreements, as in [example/config.json](example/config.json), and any `fill_gaps`, `stretches` and `border_towns`, as below. Keep it outside the tables' folder. An agreement covers a range on one side of a street. It settles a conflict if its `station` is among the claimants, all the others are in its `instead_of`, and no other agreement there names a different station.

The config may also have `"stations": ["alder/1", "birch/3", "cedar/4"]`, naming every real station, of any county. They're compared exactly. Without that list, any text counts as a station. With it:
- A station that isn't in it gets no addresses. Against another station its claim is still a `conflict`, which only an agreement settles.
- The list can't be empty, and each entry is COUNTY/STATION. Repeats are harmless.
- An agreement's `station` has to be in it. Its `instead_of` may name any station, and so may the table in use.

**A county's server** answers `GET URL/segments?offset=N&limit=1000` with a page like [example/alder.json](example/alder.json), which may be shorter than the limit. Every page has the same `county` (its name in the config), `edition` and `total`, and each segment has its own `id`. One with no houses, such as a ramp, counts toward the total, but its `street` can be null or left out. A segment's `left` and `right` are optional, and have:
- `town`, and `from` and `to` in either order. 0 to 0 means no houses, and then the `town` can be null or left out.
- `parity`, which is `odd`, `even` or `both`. It can be left out if `from` and `to` are both odd or both even.
- `station`, if one responds, and `station_county` if it's another county's.

Unknown fields are skipped, unless they're misspellings. A segment's field that differs from `left` or `right` only in capitals, underscores, hyphens or spaces stops the refresh with exit code 3, and so does a side's that differs in that way from `parity`, `station` or `station_county`. That's whatever its value, even beside the real field, and the message names the segment and the field. **Other mistakes aren't caught,** so a side under `rigth` is skipped, along with any conflict that it has.

**A table** is CSV, with the columns `town,street,side,from,to,station`. Names have their standard spelling, as in `N MAIN ST`, and a station is written with its county, as in `alder/1`. A renamed street has its rows under its former names too, so callers who use one are still found.

## Filling gaps
A county that only lists the houses that stand today, such as 101-145 and 201-245, leaves a gap after every block. To give the short ones a station, add this to the config:

    "fill_gaps": 49

It's a whole number of 0 or more. Left out or 0, it fills nothing. Here a gap is a whole run of unlisted numbers on one side, and it's filled when all of these are true:
- It has at most that many numbers. Odd 147-199 has 27.
- The listed numbers directly below and above it have the same station in the candidate. That's the one it gets.
- No agreement on any of its numbers names another station.

It then has one line in the place of its `gap` lines, which doesn't make the exit code 1:

    filled: MILLTON, MAIN ST, odd 147-199: alder/1

When `fill_gaps` is above 0, the `findings:` line ends with the count of these lines, as in `, 2 filled`. Filled numbers are rows like any others. They merge with their neighbors, former names get them, and they count in changes, losses and lookalikes.

**A block that a county forgot is filled too, if it's short enough,** even if it's really another station's. Only its `filled` line, and any change, shows that.

Near a [stretch](#stretches), three more rules apply, so part of a gap can be `filled` while the rest is a `gap`:
- **Only a number's own stretches choose its station.** Its gap, neighbors and agreements are found as if the stretches that have that number were the only ones. So a stretch that ends at 145 can't get 147-199 filled by bringing it a neighbor.
- **A house is filled under all its names or none.** It has to be in a gap under one of them, and every gap that it's in has to give the same station. Each name has its own `filled` line.
- **Any stretch can stop a fill.** Wherever the house lies between two listed numbers, under any of its names and counting every stretch, the nearest below and above must both have the fill's station in the candidate. Otherwise it's a `gap` wherever it would be without `fill_gaps`. So a stretch that makes 145 a `conflict`, or another station's, keeps 147-199 from being filled.

## Stretches
A stretch says that each of some numbers is one house under several names. The first of these is a border road that each county lists in its own town. The second renames part of a street, where a former name would cover all of it.

    "stretches": [
      {"id": "S-1", "side": "odd", "from": 1, "to": 99, "names": [
        {"town": "Millton", "street": "County Line Rd"},
        {"town": "Fairview", "street": "CR 12"}]},
      {"id": "S-2", "side": "both", "from": 1, "to": 100, "names": [
        {"town": "Millton", "street": "Unity Way"},
        {"town": "Millton", "street": "Dam Road", "callers_only": true}]}]

`side` is `odd`, `even` or `both`, and the ends come in either order. A stretch is refused if it has a blank name, fewer than two names that differ in standard spelling, or an end that isn't on its side.
- On its numbers, a segment or an agreement under any of the names counts once under each, and then the usual rules apply. Rows, findings and changes are given under each name, so one disputed range is a `conflict` for each.
- On other numbers the names stay apart, even within one segment or agreement.
- A former name stands for its current one, and still gets that name's rows.
- Stretches that share a name join all their names, number by number, through any number of steps. Their order and repeats don't matter.

A mistyped name would hide a conflict. So if neither county lists any of a stretch's numbers under one of its names, former names included, there's a line such as `unlisted_name: FAIRVIEW, CO RD 21: stretch S-1`, with the current name. It counts and exits like a rename's, and the name still gets its rows. Mark an old or a postal name `"callers_only": true`, and it gets no such line, so a mistake in it isn't caught. Numbers that a name only has through a stretch never clear an `unlisted_name`, a rename's included.

## Lookalikes
To find where a stretch is missing, name the towns that touch, as in `"border_towns": [["Millton", "Fairview"]]`. Each pair has to be two different towns, and counts once in either order. Wherever the candidate has the same street name and number in both, with different stations, there's a line for the longest run with those two stations:

    lookalike: FAIRVIEW, CO LINE RD, odd 1-99: birch/3, but alder/1 in MILLTON

Both towns may really have a Main St, so a lookalike changes no row, count or exit code. **It needs the same street name in both towns,** though rows under former names count. Houses that are County Line Rd in one town and CR 12 in the other get no hint.

## Spellings
Two streets or towns are the same if they have the same standard spelling, whether they're in a listing, a former name or an agreement. It's in capitals and without apostrophes, whether they're straight, curly or typed as an accent. Commas, hyphens and periods separate words, except that a word of initials, such as `C.R.`, stays one.

- **Kinds of road** are abbreviated. They're Alley, Avenue, Boulevard, Bypass, Circle, Court, Cove, Crescent, Crossing, Drive, Expressway, Extension, Freeway, Highway, Lane, Loop, Parkway, Pike, Place, Plaza, Road, Route, Square, Street, Terrace, Trail, Turnpike and Way. So are some other words, such as County, Mount and Saint. src/names.stet has their short forms.
- **These words are spelled in full,** in place of the abbreviation after each: Beach BCH, Bend BND, Bluff BLF, Bridge BRG, Brook BRK, Canyon CYN, Causeway CSWY, Commons CMNS, Corners CORS, Crest CRST, Estates ESTS, Falls FLS, Field FLD, Forest FRST, Fork FRK, Garden GDN, Gardens GDNS, Glen GLN, Green GRN, Grove GRV, Harbor HBR, Haven HVN, Hill HL, Hills HLS, Hollow HOLW, Knoll KNL, Landing LNDG, Manor MNR, Meadow MDW, Meadows MDWS, Orchard ORCH, Ranch RNCH, River RIV, Shore SHR, Spring SPG, Summit SMT, Trace TRCE, View VW, Village VLG.
- **Ordinals** are written in digits up to Ninety-Ninth, so Twenty-First St is `21ST ST`. A number in digits stays apart from one, so Pier 3 Second St is `PIER 3 2ND ST`.
- **Numbered routes.** Directly before a word that starts with a digit, County Road, County Route and CR are `CO RD`, and State Route, State Road and SR are `STATE RTE`. Short forms count too, as in Cnty Rt 12. Elsewhere CR and SR stay as they are.
- **Directions.** If a name has a word that's neither a direction nor a kind of road, every direction in it is abbreviated, and N or S directly followed by E or W is one direction. So Old North Main St is `OLD N MAIN ST`, and N. E. Main St is `NE MAIN ST`. In any other name, only a direction at either end is abbreviated, and not if the rest is nothing or just one kind of road. An abbreviated direction at the end doesn't count as part of the rest. So North Court St is `N CT ST`, but North St and N St stay apart, as do North St NW and N St NW, and Avenue North and Avenue N. Saint and Doctor count as kinds of road here, since they're `ST` and `DR`.

No list catches every spelling. **Other spellings count as different streets,** so MLK Blvd and Martin Luther King Blvd each get their own rows, and no conflict between them is found. Nor are CR12 and C. R. 12 taken for CR 12. To join two spellings of a street, declare one a former name of the other in the config.

The table in use is read and compared as it's spelled. A row of it that these rules respell is listed as lost and gained, so `promote` needs `--allow-losses`.

## What's proved, and what's tested
The proofs take names in their standard spelling, so they can't tell that two other spellings are one street. Reading and writing text is only tested, and that includes the tables' CSV and the report's wording. Proofs about results cover the runs that don't crash.

Proved, of what's read:
- A download only succeeds if all its pages came, name the right county and one edition, and add up to their total. It has just those pages' segments, and repeats no id. Once a page has repeated an id, no further page is asked for.
- A segment claims just the numbers that it lists, odd ones on the odd side and even ones on the even side, whichever way it's drawn. If it has the format's fields and no misspelled one, it's refused exactly when it has houses, and a name is blank, null or missing, or their side is in doubt.
- A listing is refused if a misspelled field was found in it. Finding them is only tested.
- The agreements are just the config's, each with its own side and numbers. If the config lists stations, those are just the ones that count, and no agreement picks another.
- The stretches are just the config's, each with its own names, side and numbers, the border towns are just its pairs, and `fill_gaps` is its number.
- The two names in a declared rename are one street, through any number of renames. A name that isn't declared a former one stays as it is.
- A name is a rename's `unlisted_name` exactly when declared renames finally lead to it, and neither county lists a house under it in that town. It's a stretch's exactly when the stretch has it without `callers_only`, and neither county lists any of that stretch's numbers under it, former names included. It's an agreement's exactly when the agreement has it, neither county lists a house under it and no stretch has it, former names included.

**A county that leaves segments out and lowers its total to match isn't caught,** since it looks like one with fewer streets. That shows as changes, which `promote` holds back if addresses would lose their station. It doesn't hold back those that go to another station instead, because the other county claims them too, or because they're now a gap that's filled.

Proved, of every address, whether or not the candidate has a row for it:
- It never has two stations.
- If it's listed, it gets a station exactly when that's its only claimant or an agreement picks it, as described above, and the config's `stations`, if there's a list, has it. Claims and agreements count under any of its street's names and any that stretches join to it at that number, and never from another street, town or side.
- If it isn't listed, it gets a station exactly when the [rules for filling gaps](#filling-gaps) give it one, and then it's reported as `filled` for that station.
- If it's filled and lies between two listed numbers, it has the station that the nearest below and above both have in the candidate.
- Filling only changes its station or its finding if it's reported as `filled`. That never happens if a county lists it under any of its names, or if `fill_gaps` is 0.
- If stretches join it to other names, it has one station, or none, under all of them.
- A stretch that doesn't have its side and number never moves it from one station to another, and doesn't change its station at all if it's listed. Nor does it change its findings, apart from `gap` and `filled`.
- Its station doesn't depend on the stretches' order and repeats. Nor do its findings, apart from a `gap`.
- No station's claim is passed over unless an agreement for that house, under one of its names, names both stations. So a stretch never settles a conflict by itself.
- Leaving a station off the list takes away that station's addresses, and changes no other's, so it never hands them to another station.
- It has a finding, under its street's current name, exactly when the table of findings above says so, and of that kind. So a listed address with no station is a `conflict`, `unassigned` or `unknown_station`, and never a `gap` or `filled`.
- A former name has the same rows as the current one.
- It's in a lookalike if a border town has another station for the same street name and number. Every lookalike is a real one, with the right stations.
- It's in a change if its station differs from that in the table in use, as is every address that only the table in use has. Every change is a real one, with the right stations.

Proved, of the commands:
- A candidate is only saved after two downloads, neither of which failed. They're of the config's two different counties, and the candidate is made from all the claims of both. If the config lists stations, it names no other.
- A refresh's report has a line for each finding, lookalike and change.
- A refresh only counts as done if every finding is `settled` or `filled`, so never while there's an `unlisted_name`. Lookalikes play no part in that, or in the candidate.
- A refresh never promotes a candidate.
- `promote` only installs the text of a candidate whose id is on the command line, and only over the table that the id names or one that already has the candidate's rows. Without `--allow-losses`, every address that has a station in the table in use still has one. It refuses for no other reason, though it can fail on a damaged file or the disk.
- A table in use that's there but can't be read is never taken for an empty one. A table that's read has just the addresses and stations of its rows. One that's cut short isn't caught if what's left still reads as rows.

Only tested:
- Spellings, and putting a station's code together with its county. Every short form is tried, alone and beside every other, and generated spellings of a town and a street go through whole refreshes.
- The text itself: JSON, the command line, CSV, the files' names, what an id names and how the report's lines are worded, ordered and joined. Generated listings go through two refreshes and promotions, and the files, the report and the exit codes are compared with a model that takes one address at a time.
- That a field is found and named however it's respelled, and that other unknown fields change nothing.
- That good listings and configs are accepted, and that a config is refused for a mistake such as a former name with two current names, a stretch with one name or an empty list of stations.
- That a finding's line names a segment or an agreement once, however many stretches lead to it, and that the stretches' order and repeats change no line.
- That a filled gap has one line, however agreements cut it, and the count of those lines. Generated gaps, agreements and stretches are also compared with a model that takes one address at a time.
- That unlisted names and lookalikes are sorted and given once, that a lookalike covers the longest run, and that the message for a repeated id names it.
- That a refresh can't replace the table in use through a link, and that a link to nothing isn't taken for a first run.
- That runs at once take turns, and that a failing network, a kill, a power cut or a failing disk leaves each file old or wholly new.
- Size: test/large.py refreshes 400,000 segments, in about 10 s and 650 MB, and 2,000 stretches and 100 pairs of border towns add about a second. Ranges that all overlap on one side of one street cost more, by the square of their number: 2,000 can take over 1 GB, and 8,000 over 8 GB. So do ranges that stretches join into the same houses: 2,000 names for one block, each with its own segment, add 6 s and 900 MB. With a gap after every block, `fill_gaps` adds under a second. With stretches it costs more, by a street's segments times its stretches: 4 s for 100,000 and 1,000. It also goes through a house's names for each of them, which adds 9 to 14 s for a block with 2,000 names, and 2.5 s for 200 names whose stretches all end at different numbers.
