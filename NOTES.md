# Notes

## Open questions
SPEC.md is a brief, so these were decided without the owner.

- **What do the counties' servers send?** No format is given. Both are taken to serve the same paged JSON, with no sign-in. A county that differs needs its own reader.
- **What makes two addresses the same?** Town, street and number, since two towns can each have a 12 Main St. So the counties have to give a border address the same postal town. If they don't, it's taken for two addresses, and no conflict is found.
- **Who responds while a conflict is unsettled?** Nobody, as far as the candidate goes. Keeping the old station would settle the conflict without an agreement.
- **Should one unreadable segment stop a refresh?** It does, because leaving it out could hide a conflict. The county has to mend it first.

## Rules that must always hold
1. No address has two stations in a table.
2. When stations claim the same address, only a declared boundary agreement picks one. Otherwise the conflict is reported.
3. A claim on one side of a street never gives a station to the other side's numbers.
4. Every listed address either has a station or is reported, and so is every gap between listed addresses.
5. Every address whose station would change is listed, and no other is.
6. A partial download never replaces the last complete table, or the last candidate.
