# Notes

## Open questions
None.

## Rules that must always hold
1. A receiver's stretch is its cost through the rendezvous point over its shortest-path cost, and
   is never below one.
2. A receiver is counted once for each of its sources, at its nearest member of an anycast set.
   Equal costs go to the lower router number.
3. A ranking has each of its study's candidates once, by worst stretch, then total cost, then name.
4. A candidate that a receiver can't reach is ranked last, and no number is made up for it.
5. No other campus can see or change our studies.
6. A study that was accepted gets its results, even after a crash or a restart with the same memory,
   and isn't stopped or held up by another campus's backlog, uploads or downloads. However many were
   accepted, a campus can log in, download its results and delete its studies. So a study isn't
   accepted if its outages would pass the limit on steps, or there's no room to run it and keep its
   results, counting those already accepted.
7. A ranking always belongs to the files that it was made from. A rerun never changes an earlier
   study, and a study's title, creation time, `rerun_of` and `outages` never change.
8. A study begins as queued, and finishes once. It has a ranking exactly when it's done. If it asked
   for outages, it has their results exactly when it's done too.
9. A stored plan names only routers of its topology, and each of its sets has sources and receivers.
10. No new study is accepted with a topology whose two directions disagree. Two different routers
    disagree when there are lines each way between them, and the cheapest one way differs from the
    cheapest the other way.
11. A line of a file is never swallowed by another, so no cell of an uploaded file has a line break.
12. A stored study is never lost or changed because it breaks rule 10 or 11. It opens, downloads, and
    gets its results if it's queued. If its directions disagree, the cheaper cost is used both ways.
    A line break in one of its names doesn't stop a rerun.
13. A candidate's numbers under an outage are those that the rules of a ranking give on the network
    that's left, for exactly the pairs that aren't lost. A pair is lost if its source's or
    receiver's router is gone, or no path joins them.
14. No outage is skipped, and no stretch or total is made up for one that breaks a candidate, which
    it does by cutting off a pair that isn't lost.
15. A candidate's worst stretch in resilience.csv is never below its worst stretch in ranking.csv.
16. ranking.csv, and receivers.csv without `outage`, are the same whatever `outages` is.
17. A rerun with `link_changes` has the downloads of a topology that was edited by hand: a link that
    the file doesn't name is exactly as it was, one that it names has only the file's lines, and no
    router is dropped.
18. A download never ignores part of its query.

## Other rules
These are the ones that neither SPEC.md nor README.md gives.

### Rankings
- Total cost is the sum of every pair's path cost, so a link counts once for each pair that uses it.
- Of several links between two routers, the cheapest is used.
- A repeated line among the sources, receivers or candidates counts once. A router that's in two
  receiver sets counts in each.
- A receiver on its source's own router has a path cost of 0 and a stretch of 1. It still has to be
  able to reach the candidate, even under an outage, where it's lost only if that router is gone.
- Stretches are compared as exact fractions, and not as they're shown.
- Names are compared byte by byte, so case matters, and "rp10" comes before "rp2".
- A candidate is `unreachable` if a source or a receiver is cut off from it. Those are in order of
  name in ranking.csv and resilience.csv, however many pairs they miss.

### Outages
- A line from a router to itself is no outage. A router with no links is one, under `all`.
- A pair that has no path even in the intact network is lost in every outage. So a candidate that's
  `unreachable` in ranking.csv may have `reachable` lines in outages.csv.

### Uploads and reruns
- A form with a file or a field that isn't a study's is refused, and so is a file that's sent as text.
- `outages` has to be in lower case, with no spaces. A bad value is refused before any file is read,
  and so is `link_changes` with `topology` or in a first upload. A study that's too large for its
  outages is refused only once its files have passed.
- A line break is an LF or a CR. A file with one in a cell is refused for that, whatever else is wrong
  with its lines.
- A topology whose directions disagree gets `bad_request` before any refusal of the other three files.
  The message gives two such routers, their cheapest cost each way, how many pairs disagree and how to
  mend the file. Those two have the lowest router number, and then the lowest other number.
- An upload is refused if it names a router that isn't in the topology, or a set that lacks sources
  or receivers, since that's most likely a typo. That includes the files that a rerun keeps, so a
  router that loses its last link stays in a new `topology` as a line such as `9,,`.
- In `link_changes`, removing a link twice counts once, and a router that's left with no links doesn't
  count toward the 50,000. A line from a router to itself can't be changed or removed.
- A form's own faults get their 400 before any 507, which comes before the 409 for the quota.
- An upload that repeats an `idempotency-key` adds nothing, and gets 409 `already_done`.
- Studies are listed newest first. A rerun has `rerun_of`, and is a whole copy, so it counts toward
  the quota and outlasts the study that it names.

### Downloads
- A query parameter that a download doesn't take is refused before the study is looked up.
- With `none`, resilience.csv and outages.csv get 404 even while the study is queued. An unknown
  candidate or outage gets 404 only once the study is done, and 409 until then.
- An outage's name has to be written as outages.csv has it, so `link-01-2` gets 404. A blank
  `?outage=` is the intact network.
- A name that a spreadsheet would run or turn into a number has a `'` before it. One such as MAR1,
  which it may take for a date, doesn't. `?candidate=` takes a name as it was uploaded, or else as
  it's shown.

### Sharing the server
- Three studies run at once, and at most two of one campus's. Campuses take turns at a free worker,
  though not always evenly: of two with backlogs, one may keep two workers and the other one. A team
  with two accounts gets two shares.
- Deleting a study doesn't stop work that has begun, but its result is dropped. One that's still
  waiting keeps its place until a worker reaches it. A campus that has 1,000 places, counting those,
  gets 429 `busy` for another study.
- A study is `failed` only if the program panics on it, or it takes five minutes of CPU time.
- Campuses share the room for studies, first come first served, so a 507 shows that others have used it.
- A study with outages that an earlier build queued counts as having the most results that any may,
  until it's done.
- Two of a campus's uploads are read at once, and two of its receivers.csv or outages.csv are worked
  out at once. An upload that has waited 20 s gets 429 `busy`.
- All campuses' uploads share a sixteenth of the memory, at 48 MB each, and those downloads share an
  eighth. A campus may have half of each, or one larger request, so it may get just one at a time.
