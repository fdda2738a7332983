# Notes

## Open questions
None.

## Rules that must always hold
1. A receiver's stretch is its cost through the rendezvous point over its shortest-path cost, and
   is never below one.
2. A receiver is counted once for each of its sources, at its nearest member of an anycast set.
   Equal costs go to the lower router number.
3. A ranking has each of its study's candidates once, by worst stretch, then total cost, then name.
4. A candidate that a receiver can't reach is ranked last, and no number is made up for it.
5. No other campus can see or change our studies.
6. A study that was accepted gets its results, even after a crash or a restart with the same memory,
   and isn't stopped or held up by another campus's backlog, uploads or downloads. However many were
   accepted, a campus can log in, download its results and delete its studies. So a study isn't
   accepted if its outages would pass the limit on steps, or there's no room to run it and keep its
   results, counting those already accepted.
7. A ranking always belongs to the files that it was made from. A rerun never changes an earlier
   study, and a study's title, creation time, `rerun_of` and `outages` never change.
8. A study begins as queued, and finishes once. It has a ranking exactly when it's done. If it asked
   for outages, it has their results exactly when it's done too.
9. A stored plan names only routers of its topology, and each of its sets has sources and receivers.
10. No new study is accepted with a topology whose two directions disagree. Two different routers
    disagree when there are lines each way between them, and the cheapest one way differs from the
    cheapest the other way.
11. A line of a file is never swallowed by another, so no cell of an uploaded file has a line break.
12. A stored study is never lost or changed because it breaks rule 10 or 11. It opens, downloads, and
    gets its results if it's queued. If its directions disagree, the cheaper cost is used both ways.
    A line break in one of its names doesn't stop a rerun.
13. A candidate's numbers under an outage are those that the rules of a ranking give on the network
    that's left, for exactly the pairs that aren't lost. A pair is lost if its source's or
    receiver's router is gone, or no path joins them.
14. No outage is skipped, and no stretch or total is made up for one that breaks a candidate, which
    it does by cutting off a pair that isn't lost.
15. A candidate's worst stretch in resilience.csv is never below its worst stretch in ranking.csv.
16. ranking.csv, and receivers.csv without `outage`, are the same whatever `outages` is.
17. A rerun with `link_changes` has the downloads of a topology that was edited by hand: a link that
    the file doesn't name is exactly as it was, one that it names has only the file's lines, and no
    router is dropped.
18. A download never ignores part of its query.

## Other rules
- The path through an anycast set runs from the source to the receiver's nearest member, and on to
  the receiver.
- Total cost is the sum of every source and receiver pair's path cost, so a link counts once for
  each pair that uses it.
- A receiver on its source's own router has a path cost of 0 and a stretch of 1. It still has to be
  able to reach the candidate.
- A source that's cut off from a candidate ranks that candidate last, with no numbers.
- Stretches are compared as exact fractions. Only what's shown is rounded, to four places, with a
  half going up.
- Names are compared byte by byte, so case matters, and "rp10" comes before "rp2".
- Candidates that have no numbers are in order of name, however many receivers they miss.
- A repeated line among the sources, receivers or candidates counts once. A router that's in two
  receiver sets counts in each.
- One line makes a two-way link. Of several links between two routers, the cheapest is used.
- An upload or a rerun whose topology disagrees gets 400 `bad_request` with the field `topology`,
  even if the rerun only keeps that topology. The message gives one pair, its cheapest cost each
  way, how many pairs disagree and how to mend the file. That pair has the lowest router number, and
  then the lowest other number. This refusal comes before any about the other three files.
- Directions are compared once any `link_changes` are made. So the changes can mend a study from
  before rule 10, and are refused on `topology` if they leave a pair that disagrees, even among
  their own lines.
- Changes that leave over 10,000 routers, or over 50,000 lines that are links, get 400 on
  `link_changes`. A router that's left with no links doesn't count as a line.
- Removing a link twice in one file counts once. A line from a router to itself can't be changed or
  removed by `link_changes`.
- `link_changes` with `topology`, or in a first upload, is refused before any file is read.
- An upload is refused if it names a router that isn't in the topology, or a set that lacks sources
  or receivers, since that's most likely a typo. That includes the files that a rerun keeps, so a
  router that loses its last link stays in a new `topology` as a line such as `9,,`.
- A line break is an LF or a CR. A file with one in a cell is refused for that, whatever else is wrong
  with its lines.
- A form with a file or a field that isn't a study's is refused, and so is a file that's sent as text.
- `outages` is `none`, `links` or `all`, in lower case and with no spaces. A bad value is refused
  before the files are read, and a study that's too large for its outages after they've passed.
- A line from a router to itself is no outage. A router with no links is one, under `all`.
- A receiver on its source's own router is lost only if that router is gone. An outage that parts
  it from every member breaks the candidate.
- A pair that has no path even in the intact network is lost in every outage. So a candidate that's
  `unreachable` in ranking.csv may have `reachable` lines in outages.csv.
- Candidates that are `unreachable` keep their order from ranking.csv in resilience.csv.
- An outage's name has to be written as outages.csv has it, so `link-01-2` gets 404. A blank
  `?outage=` is the intact network.
- With `none`, resilience.csv and outages.csv get 404 even while the study is queued. An unknown
  candidate or outage gets 404 only once the study is done, and 409 until then.
- A query parameter that a download doesn't take is refused before the study is looked up.
- An upload that repeats an `idempotency-key` adds nothing, and gets 409 `already_done`.
- Studies are listed newest first. A rerun has `rerun_of`, and outlasts the study that it names.
- One account is one campus, which its people share, and anyone may sign up. So a team with two
  accounts gets two shares of the workers.
- A campus may keep 500 studies of any size, while there's room. A rerun is a whole copy, and counts
  as one. Campuses share the room, first come first served, so a 507 shows that others have used it.
- A form's own faults get their 400 before any 507, which comes before the 409 for the quota.
- A study with outages that an earlier build queued counts as having the most results that any may,
  until it's done.
- Three studies run at once, and at most two of one campus's. Campuses take turns at a free worker,
  though not always evenly: of two with backlogs, one may keep two workers and the other one.
  Deleting a study doesn't stop work that has begun, but its result is dropped.
- A study that's deleted while it's queued keeps its place until a worker reaches it. A campus that
  has 1,000 places, counting those, gets 429 `busy` for another study.
- Two of a campus's uploads are read at once, and two of its receivers.csv or outages.csv are worked
  out at once. Its others wait, for up to 20 s and 100 s, and then get 429 `busy`.
- All campuses' uploads share a sixteenth of the memory, at 48 MB each, and those downloads share an
  eighth. A campus may have half of each, or one larger request, so it may get just one at a time.
- A study is `failed` only if the program panics on it, or it takes five minutes of CPU time.
- In a download, a name that a spreadsheet would run or turn into a number has a `'` before it.
  One such as MAR1, which it may take for a date, doesn't. `?candidate=` takes a name as it was
  uploaded, or else as it's shown.
