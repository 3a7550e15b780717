# Street Ranges Across Counties

This command builds the lookup table that an emergency dispatch system uses to turn an address into a responding station. It downloads the street listings of two neighboring counties and puts them together. It then tells you which house numbers have no station or more than one, and which would change stations, so that you can review the new table before it's used.

These words come up throughout:
- A **segment** is a piece of a street in a county's listing. It gives a range of house numbers for its left and its right, and **claims** each range for a station.
- An **address** is a town, a street and a number. The odd and the even numbers are the street's two **sides**.
- An **agreement** is a boundary agreement that you declare in the config. It says which station responds where several claim the same numbers.
- The **table in use** is table.csv. The **candidate** is candidate.csv, the new table that's waiting for your review. `refresh` writes a candidate, and `promote` makes it the table in use.

## A first refresh
Run these from the project's top. example/serve.py stands in for the two counties for ten minutes.

    stet build
    python3 example/serve.py &
    mkdir -p tmp/tables
    tmp/main refresh --tables tmp/tables --config example/config.json

The folder has to exist. This one has no table.csv yet, so every range is listed as new. The report has these lines, among others:

    conflict: MILLTON, KING BLVD, odd 91-99: alder segment A2 names alder/2; birch segment B2 names birch/3
    gap: MILLTON, N MAIN ST, odd 51-59
    change: MILLTON, CO LINE RD, odd 251-299: none -> birch/1
    candidate: 8256a9d788b75bc6-0a333c8b723ba157

**The example exits with 1.** That means that the candidate was written, but the report has something for a person to look at. Here the numbers in the conflict and in the gap have no station in the candidate.

To end the conflict, have one county correct its listing, or find out which station should respond and add an agreement to the config's `agreements`:

    {"id": "BA-13", "town": "Millton", "street": "King Blvd", "side": "odd",
     "from": 91, "to": 99, "station": "birch/3", "instead_of": ["alder/2"]}

The next refresh then reports those numbers as `settled`, and gives its candidate a new id. It still exits with 1, until a county lists the numbers in the gap.

You can promote a candidate that still has findings. Once you've reviewed it, give the id from the last line of its report. This is the one from the first refresh above:

    tmp/main promote --tables tmp/tables --candidate 8256a9d788b75bc6-0a333c8b723ba157

`promote` refuses if the candidate or the table in use has changed since that refresh, so it only makes the changes that you reviewed. It also refuses to take an address's station away, unless you add `--allow-losses`. A new conflict can do that, because its numbers don't keep their old station.

Before you rely on a table, read [what isn't caught](#what-isnt-caught). To ship the program, `stet release` writes it to out/.

## Exit codes
| Exit code | Meaning |
|-|-|
| 0 | Done |
| 1 | The candidate was written, and has findings other than `settled` and `filled` |
| 2 | The command line or the config is wrong |
| 3 | A listing was incomplete or unreadable, so nothing was written |
| 4 | A table is damaged or wrongly linked, or a file or the output couldn't be read or written. It's safe to run the command again |
| 5 | The promotion was refused |

## The config
The config is a JSON file like [example/config.json](example/config.json). Keep it outside the tables' folder. Only `counties` is required.

| Field | What it holds |
|-|-|
| `counties` | The `name` and `url` of each of the two counties |
| `former_names` | Streets that were renamed, each with its `town` and its `former` and `current` names |
| `agreements` | The boundary agreements, each for a range on one side of a street |
| `stations` | [Every real station](#the-list-of-stations), so that a mistyped one gets no addresses |
| `fill_gaps` | The longest gap to [fill](#filling-gaps) |
| `stretches` | Houses that [go by several names](#stretches), as on a border road |
| `border_towns` | Towns that touch, to get [hints](#lookalikes) that a stretch is missing |

A station is written with its county, as in `alder/1`. An agreement settles a conflict if its `station` is among the claimants, all the others are in its `instead_of`, and no other agreement there names a different station.

## The report
After a line for each county's listing, the report gives its findings:

| Finding | The numbers | In the candidate |
|-|-|-|
| `conflict` | are claimed by several stations | left out |
| `unassigned` | are listed with no station | left out |
| `gap` | aren't listed, though lower and higher ones on that side are | left out |
| `settled` | are claimed by several stations, and an agreement picks one | the agreement's station |
| `against_agreement` | are claimed by one station, and an agreement names another | the station that claims them |
| `unknown_station` | are claimed by one station, which isn't in the config's `stations`, whatever an agreement names | left out |
| `filled` | would be a `gap`, but are [filled](#filling-gaps) | their neighbors' station |

Next comes an `unlisted_name` for each [name in the config that may be mistyped](#unlisted-names), which is a finding too. Then come any [lookalikes](#lookalikes), which are only hints, and a `change` for each range whose station would change. The report ends with the counts and the candidate's id.

## What's proved, and what's tested
The compiler proves the following for every input, of the runs that don't crash. The proofs take names in their standard spelling, so they can't tell that two other spellings are one street.

- **One station.** No address has two stations. A house has the same station, or none, under its street's former names and under any names that stretches join to it.
- **The right station.** A listed address gets a station exactly when that station is its only claimant or an agreement picks it, and the config's `stations`, if there's a list, has it. Only the claims and agreements for that house count, under any of its names. No claim is passed over unless an agreement names both stations, and leaving a station off the list never hands its addresses to another.
- **Filling.** An unlisted address gets a station exactly when the rules for filling give it one, and it's then reported as `filled`. If it lies between listed numbers, the nearest below and above both have that station. Filling never changes a listed address's station or finding, and nothing is filled if `fill_gaps` is 0.
- **Stretches.** Outside its own side and numbers, a stretch changes no listed address's station, and moves no address from one station to another. The stretches' order and repeats change no station.
- **The report.** Under its street's current name, each address has just the findings in the table above, so no listed address is left without a station unreported. The unlisted names, the lookalikes and the changes are all real, and none is left out. A refresh only counts as done if every finding is `settled` or `filled`.
- **Downloads.** A candidate is only saved after both counties' downloads have succeeded, and is made from all the claims of both. A download only succeeds if all its pages came, name the right county and one edition, repeat no id and add up to their total.
- **What's read.** A segment claims just the numbers that it lists, whichever way it's drawn. A listing is refused if a misspelled field was found in it, or if a segment has houses but lacks a name or leaves their side in doubt. The candidate goes by just the config's former names, agreements, stretches, stations and `fill_gaps`. A table in use that can't be read is never taken for an empty one.
- **Promoting.** A refresh never promotes. `promote` only installs the candidate whose id you give, and only over the table that the id names or one that already has the candidate's rows. Without `--allow-losses`, every address that has a station keeps one. It refuses for no other reason, though it can fail on a damaged file or the disk.

The rest is only tested:
- **Spellings** are tested on every short form and on generated names. Putting a station's code together with its county is only tested too.
- **All reading and writing of text** is tested, which covers JSON, CSV, the command line, the files' names, what an id names and the report's wording. Generated listings go through refreshes and promotions, and are compared with a model that takes one address at a time.
- **The shape of the report** is tested: its order and its counts, that repeated or reordered stretches change no line, that unlisted names and lookalikes are given once, and that a filled gap or a lookalike has one line for its whole run.
- **Accepting and refusing input** is tested: that good listings and configs are accepted, that mistakes in a config are refused, and that misspelled fields are found and named.
- **The folder's safety** is tested: that runs at once take turns, that a link can't make a refresh replace the table in use or pass for a first run, and that a failing network, a kill, a power cut or a failing disk leaves each file old or wholly new.
- **Size** is tested by test/large.py, on 400,000 segments.

## What isn't caught
Each of these can leave a caller with the wrong station or none, even though the refresh exits with 0.

In a listing or a table:
- **A county that leaves segments out and lowers its total to match** looks like one with fewer streets. That shows as changes, which `promote` holds back if addresses would lose their station. It doesn't hold back those that go to another station instead, because the other county claims them too, or because they're now a gap that's filled. So a conflict goes away if one county drops its side.
- **A block that a county forgot is filled if it's short enough,** even if it's really another station's. Only its `filled` line, and any change, shows that.
- **A field's name can be wrong in ways that aren't [refused](#a-countys-listing).** A side under `rigth` is skipped, along with any conflict that it has. A `station_cnty` is skipped too, so the station is taken for the listing county's. That's only reported if `stations` is given and doesn't have that station.
- **A table.csv that's cut short** is taken as whole if what's left still reads as rows. That only shows as changes.

In names:
- **Spellings that the [rules](#spellings) don't join count as different streets.** Each gets its own rows, and no conflict between them is found. That's so for MLK Blvd and Martin Luther King Blvd, for County Road A and CR A, for Cañon Rd and Canon Rd, and for CR12, C. R. 12 and CR 12. Towns such as Millton and Millton Twp stay apart too, unless a stretch joins their houses.
- **A lookalike needs the same street name in both towns.** Houses that are County Line Rd in one town and CR 12 in the other get no hint.

In the config:
- **A mistyped `former` name** isn't reported, and nor is a mistyped name that's marked `callers_only`.
- **An agreement with the wrong numbers, or on another real street,** isn't reported as a mistake.
- **A former name that's since been given to a new street** joins the two, so each name gets both streets' rows.

## The fine print

### A county's listing
A county's server answers `GET URL/segments?offset=N&limit=1000`, with no sign-in. It sends a page like [example/alder.json](example/alder.json), which may be shorter than the limit. Every page has the same `county` (its name in the config), `edition` and `total`, and each segment has its own `id`. A segment with no houses, such as a ramp, counts toward the total, but its `street` can be null or left out. A segment's `left` and `right` are optional, and have these fields:
- `town`, and `from` and `to` in either order. 0 to 0 means no houses, and then the `town` can be null or left out.
- `parity`, which is `odd`, `even` or `both`. It can be left out if `from` and `to` are both odd or both even.
- `station`, if one responds, and `station_county` if it's another county's.

Unknown fields are skipped, unless they're misspellings. A segment's field that differs from `left` or `right` only in capitals, underscores, hyphens or spaces stops the refresh with exit code 3. So does a side's field that differs in that way from `parity`, `station` or `station_county`. It's refused whatever its value, even beside the real field, and the message names the segment and the field.

### A table
A table is CSV, with the columns `town,street,side,from,to,station`. Names have their standard spelling, as in `N MAIN ST`. A renamed street has its rows under its former names too, so callers who use one are still found.

### The list of stations
The config may name every real station, of any county, as in `"stations": ["alder/1", "birch/3", "cedar/4"]`. They're compared exactly. Without that list, any text counts as a station. With it, three rules apply:
- A station that isn't in it gets no addresses. Against another station its claim is still a `conflict`, which only an agreement settles.
- The list can't be empty, and each entry is COUNTY/STATION. Repeats are harmless.
- An agreement's `station` has to be in it. Its `instead_of` may name any station, and so may the table in use.

### Filling gaps
A county that only lists the houses that stand today, such as 101-145 and 201-245, leaves a gap after every block. To give the short ones a station, add this to the config:

    "fill_gaps": 49

It's a whole number of 0 or more. Left out or 0, it fills nothing. Here a gap is a whole run of unlisted numbers on one side, and it's filled when all of these are true:
- It has at most that many numbers. Odd 147-199 has 27.
- The listed numbers directly below and above it have the same station in the candidate. That's the one it gets.
- No agreement on any of its numbers names another station.

It then has one line in the place of its `gap` lines, which doesn't make the exit code 1:

    filled: MILLTON, MAIN ST, odd 147-199: alder/1

When `fill_gaps` is above 0, the `findings:` line ends with the count of these lines, as in `, 2 filled`. Filled numbers are rows like any others. They merge with their neighbors, former names get them, and they count in changes, losses and lookalikes.

Near a [stretch](#stretches), three more rules apply, so part of a gap can be `filled` while the rest is a `gap`:
- **Only a number's own stretches choose its station.** Its gap, neighbors and agreements are found as if the stretches that have that number were the only ones. So a stretch that ends at 145 can't get 147-199 filled by bringing it a neighbor.
- **A house is filled under all its names or none.** It has to be in a gap under one of them, and every gap that it's in has to give the same station. Each name has its own `filled` line.
- **Any stretch can stop a fill.** Wherever the house lies between two listed numbers, under any of its names and counting every stretch, the nearest below and above must both have the fill's station in the candidate. Otherwise it's a `gap` wherever it would be without `fill_gaps`. So a stretch that makes 145 a `conflict`, or another station's, keeps 147-199 from being filled.

### Stretches
A stretch says that each of some numbers is one house under several names. The first of these is a border road that each county lists in its own town. The second renames part of a street, where a former name would cover all of it.

    "stretches": [
      {"id": "S-1", "side": "odd", "from": 1, "to": 99, "names": [
        {"town": "Millton", "street": "County Line Rd"},
        {"town": "Fairview", "street": "CR 12"}]},
      {"id": "S-2", "side": "both", "from": 1, "to": 100, "names": [
        {"town": "Millton", "street": "Unity Way"},
        {"town": "Millton", "street": "Dam Road", "callers_only": true}]}]

`side` is `odd`, `even` or `both`, and the ends come in either order. A stretch is refused if it has a blank name, fewer than two names that differ in standard spelling, or an end that isn't on its side.
- On its numbers, a segment or an agreement under any of the names counts once under each, and then the usual rules apply. Rows, findings and changes are given under each name, so one disputed range is a `conflict` for each.
- On other numbers the names stay apart, even within one segment or agreement.
- A former name stands for its current one, and still gets that name's rows.
- Stretches that share a name join all their names, number by number, through any number of steps. Their order and repeats don't matter.

Mark an old or a postal name `"callers_only": true` if no county is expected to list it. Otherwise it's reported as an [unlisted name](#unlisted-names).

### Unlisted names
A mistyped name in the config can hide a conflict, so a name that the counties don't list is reported. The line gives the street's current name, and doesn't change the candidate.

    unlisted_name: MILLTON, KIGN BLVD
    unlisted_name: FAIRVIEW, CO RD 21: stretch S-1
    unlisted_name: MILLTON, MIAN ST: agreement G-1

- **A name that renames finally lead to** is reported if neither county lists a house under that very name in that town. The rename's `town` or `current` may be mistyped. A rename that no county has taken up yet is reported too, unless you declare it the other way round, with the new name as `former`.
- **A stretch's name** is reported if neither county lists any of the stretch's numbers under it or its former names, unless it's marked `callers_only`. It still gets its rows.
- **An agreement's name** is reported if neither county lists any house on that street in that town, and no stretch has the name. Former names count as their current one.

Numbers that a name only has through a stretch never clear an `unlisted_name`.

### Lookalikes
To find where a stretch is missing, name the towns that touch, as in `"border_towns": [["Millton", "Fairview"]]`. Each pair has to be two different towns, and counts once in either order. Wherever the candidate has the same street name and number in both, with different stations, there's a line for the longest run with those two stations:

    lookalike: FAIRVIEW, CO LINE RD, odd 1-99: birch/3, but alder/1 in MILLTON

Both towns may really have a Main St, so a lookalike changes no row, count or exit code. Rows under former names count too.

### Spellings
Two streets or towns are the same if they have the same standard spelling, whether they're in a listing, a former name or an agreement. It's in capitals and without apostrophes, whether they're straight, curly or typed as an accent. Commas, hyphens and periods separate words, except that a word of initials, such as `C.R.`, stays one.

- **Kinds of road** are abbreviated. They're Alley, Avenue, Boulevard, Bypass, Circle, Court, Cove, Crescent, Crossing, Drive, Expressway, Extension, Freeway, Highway, Lane, Loop, Parkway, Pike, Place, Plaza, Road, Route, Square, Street, Terrace, Trail, Turnpike and Way. So are some other words, such as County, Mount and Saint. src/names.stet has their short forms.
- **These words are spelled in full,** in place of the abbreviation after each: Beach BCH, Bend BND, Bluff BLF, Bridge BRG, Brook BRK, Canyon CYN, Causeway CSWY, Commons CMNS, Corners CORS, Crest CRST, Estates ESTS, Falls FLS, Field FLD, Forest FRST, Fork FRK, Garden GDN, Gardens GDNS, Glen GLN, Green GRN, Grove GRV, Harbor HBR, Haven HVN, Hill HL, Hills HLS, Hollow HOLW, Knoll KNL, Landing LNDG, Manor MNR, Meadow MDW, Meadows MDWS, Orchard ORCH, Ranch RNCH, River RIV, Shore SHR, Spring SPG, Summit SMT, Trace TRCE, View VW, Village VLG.
- **Ordinals** are written in digits up to Ninety-Ninth, so Twenty-First St is `21ST ST`. A number in digits stays apart from one, so Pier 3 Second St is `PIER 3 2ND ST`.
- **Numbered routes.** Directly before a word that starts with a digit, County Road, County Route and CR are `CO RD`, and State Route, State Road and SR are `STATE RTE`. Short forms count too, as in Cnty Rt 12. Elsewhere CR and SR stay as they are.
- **Directions.** If a name has a word that's neither a direction nor a kind of road, every direction in it is abbreviated, and N or S directly followed by E or W is one direction. So Old North Main St is `OLD N MAIN ST`, and N. E. Main St is `NE MAIN ST`. In any other name, only a direction at either end is abbreviated, and not if the rest is nothing or just one kind of road. An abbreviated direction at the end doesn't count as part of the rest. So North Court St is `N CT ST`, but North St and N St stay apart, as do North St NW and N St NW, and Avenue North and Avenue N. Saint and Doctor count as kinds of road here, since they're `ST` and `DR`.

To join two other spellings of a street, declare one a former name of the other in the config.

The table in use is read and compared as it's spelled. A row of it that these rules respell is listed as lost and gained, so `promote` needs `--allow-losses`.

### Time and memory
A refresh has no limit on its size or its time. Other runs on the same folder wait until it has printed its report, so a long report that's left open in a pager holds them up.

A refresh of 400,000 segments takes about 10 s and 650 MB. These cost more:

| Input | Cost |
|-|-|
| 2,000 stretches and 100 pairs of border towns | About a second more |
| Ranges that all overlap on one side of one street | The square of their number: 2,000 can take over 1 GB, and 8,000 over 8 GB. Each conflict names all its segments, so the report can be over 100 MB |
| Ranges that stretches join into the same houses | Each segment counts again for each name: 2,000 names for one block, each with its own segment, add 6 s and 900 MB |
| `fill_gaps`, with a gap after every block | Under a second more |
| `fill_gaps`, with many stretches on one street | Its segments times its stretches: 4 s for 100,000 and 1,000 |
| `fill_gaps`, with many names for one house | 9 to 14 s more for a block with 2,000 names, and 2.5 s for 200 names whose stretches all end at different numbers |

## Working on the code
Run `stet test` after an edit, and `stet prove` once it works. [NOTES.md](NOTES.md) has the rules that must always hold, and the smaller ones that this page leaves out.

- src/main.stet has the two commands. It reads its inputs through src/config.stet, src/county.stet and src/segments.stet.
- src/assemble.stet has the steps from those inputs to a candidate, and src/fills.stet has the steps of filling.
- src/rules.stet says what each address should get, and src/guarantees.stet says what must never happen to a caller. The longer proofs are in src/proofs/.
- A module's tests are beside it. Those that run the whole command are in src/main.tests and src/scenes/, and share src/helpers/. The scripts in test/ run the built program.
