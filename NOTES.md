# Notes

## Open questions about the spec
1. **What is the path through an anycast set?** Here it runs from the source to the receiver's
   nearest member, and on to the receiver, since the receiver "uses only its nearest member". In
   RFC 4610 the source first registers with its own nearest member, which can cost more. With links
   1-2 at 10 and 1-3 at 4, a source on 1 and a receiver on 2, the set {2, 3} has a stretch of 1.0
   here and 1.8 there.
2. **What is "total cost"?** Here it's the sum of the path costs of every source and receiver pair,
   so a link counts once for each pair that uses it. It isn't the cost of the shared tree's links.
3. **What is the stretch of a receiver on its source's own router?** Its shortest path costs 0, so
   the spec's division has no answer. That router delivers the traffic itself, so here the pair has
   a path cost of 0 and a stretch of 1. It still has to be able to reach the candidate.
4. **What if a receiver reaches a candidate, but its source doesn't?** There's no path, so that
   candidate goes last too, with no numbers.
5. **Can a link cost more one way than the other?** Here it can't. So an export that lists both
   directions, as in `1,2,1` and `2,1,100`, is read as two links, and traffic from 2 to 1 costs 1,
   with no warning. Costs could be one-way, or such a file could be refused.
6. **Who is a team?** Here it's one account, which its people share, and anyone may sign up. Workers
   are shared between accounts, so a campus with two accounts gets two shares.
7. **How much may a campus store?** Here it's 500 studies of any size, which can be 650 MB, and a
   rerun adds a whole copy for a request of 100 bytes. So one account can fill a server that has
   under 1 GB, and every campus's uploads then get 507 until it deletes some. A quota in bytes would
   help only if sign-up were closed too.

## Rules that must always hold
1. A receiver's stretch is its cost through the rendezvous point over its shortest-path cost, and
   is never below one.
2. A receiver is counted once for each of its sources, at its nearest member of an anycast set.
   Equal costs go to the lower router number.
3. Candidates are ranked by worst stretch, then total cost, then name, and none is left out.
4. A candidate that a receiver can't reach is ranked last, and no number is made up for it.
5. No other campus can see or change our studies.
6. A study that was accepted gets its ranking, even after a crash, and doesn't have to wait for
   another campus's backlog, uploads or downloads.
7. A ranking always belongs to the files that it was made from. A rerun never changes an earlier one.
8. A study begins as queued, and finishes once. It has a ranking exactly when it's done, and that
   ranking has each of its own candidates once.
9. A stored plan names only routers of its topology, and each of its sets has sources and receivers.

## Other rules
- Stretches are compared as exact fractions. Only what's shown is rounded, to four places, with a
  half going up.
- Names are compared byte by byte, so case matters, and "rp10" comes before "rp2".
- Candidates that have no numbers are in order of name, however many receivers they miss.
- A repeated line among the sources, receivers or candidates counts once. A router that's in two
  receiver sets counts in each.
- Of several links between two routers, the cheapest is used.
- An upload is refused if it names a router that isn't in the topology, or a set that lacks sources
  or receivers, since that's most likely a typo. That includes the files that a rerun keeps, so a
  router that loses its last link stays in the topology as a line such as `9,,`.
- A form with a file or a field that isn't a study's is refused, and so is a file that's sent as text.
- An upload that repeats an `idempotency-key` adds nothing, and gets 409 `already_done`.
- Studies are listed newest first. A rerun has `rerun_of`, and outlasts the study that it names.
- Three studies run at once, and at most two of one campus's. Campuses take turns at a free worker,
  though not always evenly: of two with backlogs, one may keep two workers and the other one.
  Deleting a study doesn't stop work that has begun, but its result is dropped.
- A study that's deleted while it's queued keeps its place until a worker reaches it. A campus that
  has 1,000 places, counting those, gets 429 `busy` for another study.
- Two of a campus's uploads are read at once, and two of its receivers.csv are worked out at once.
  Its others wait, for up to 20 s and 100 s, and then get 429 `busy`.
- A study is `failed` only if the program panics on it, or it takes five minutes of CPU time.
- In a download, a name that a spreadsheet would run or turn into a number has a `'` before it.
  One such as MAR1, which it may take for a date, doesn't. `?candidate=` takes a name as it was
  uploaded, or else as it's shown.
