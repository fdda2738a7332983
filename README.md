# Shared Tree Stretch Studies

This HTTP service helps a campus network team choose where its multicast rendezvous point (RP) goes,
since a bad choice sends traffic on long detours. The team uploads its topology, sources, receivers
and candidate placements as CSV files. A background *study* then ranks the candidates by their worst
*stretch*, which is a receiver's path cost through the RP divided by its shortest-path cost. A stretch
of 1 means no detour. A study can also try *outages*, to show how each candidate survives a failed
link or router.

A candidate is one router, or an anycast set of several. A path through a set runs from the source
to the receiver's nearest member. **That leaves out the source's leg to its own nearest member,** so
a set can score better here than under RFC 4610. With links 1-2 at 10 and 1-3 at 4, a source on 1 and
a receiver on 2, the set {2, 3} has a stretch of 1.0 here and 1.8 there.

## Running a study

**Run the service on a trusted network.** Sign-up is open, so anyone who can reach it can join and
take all of the room for studies. Build it and start it from this folder:

    stet build && tmp/main

It listens on 127.0.0.1:8080 and saves to data/. In another terminal, in the same folder, make an
account for a campus, upload the four files in example/, and download the ranking:

    field() { sed -E "s/.*\"$1\":\"([^\"]*)\".*/\1/"; }
    TOKEN=$(curl -s 127.0.0.1:8080/join --json '{"name":"north","password":"a long password"}' | field token)
    api() { target=$1; shift; curl -s -H "Authorization: Bearer $TOKEN" "127.0.0.1:8080$target" "$@"; }

    ID=$(api /studies -F title=Spring -F topology=@example/topology.csv -F sources=@example/sources.csv \
      -F receivers=@example/receivers.csv -F candidates=@example/candidates.csv | field id)
    sleep 1; api /studies/$ID/ranking.csv

That prints:

    rank,candidate,status,worst_stretch,total_cost,cut_off_pairs
    1,core-pair,reachable,1.0000,40,0
    2,library,reachable,1.2500,45,0
    3,dorms,reachable,2.2500,65,0
    4,annex,unreachable,,,2

Ties in stretch go to the lower total cost, and then to the name. A *pair* is a source and one of its
receivers. Two pairs can't reach the annex, so it comes last, with no stretch or cost.

A *rerun* makes a new study from an earlier one, and takes only what has changed. This one makes a
link dearer, joins the annex to the campus, removes another link, and tries every outage:

    ID=$(api /studies/$ID/rerun -F link_changes=@example/link-changes.csv -F outages=all | field id)
    sleep 1; api /studies/$ID/ranking.csv; api /studies/$ID/resilience.csv

That prints the new ranking, and then the candidates in order of how they survive the outages:

    rank,candidate,status,worst_stretch,total_cost,cut_off_pairs
    1,core-pair,reachable,1.0000,40,0
    2,annex,reachable,1.2000,48,0
    3,library,reachable,2.0000,60,0
    4,dorms,reachable,3.0000,80,0
    rank,candidate,status,breaking_outages,worst_stretch,worst_outage
    1,core-pair,reachable,0,1.0000,
    2,library,reachable,1,6.0000,link-1-2
    3,annex,reachable,2,1.2000,
    4,dorms,reachable,3,7.0000,link-1-2

You can also see each receiver's stretch through one candidate, or rerun with a whole new topology:

    api "/studies/$ID/receivers.csv?candidate=library"
    api /studies/$ID/rerun -F topology=@example/new-topology.csv

To come back to this account later, use `/login` in place of `/join`.

## What's proved, and what's only tested

NOTES.md lists the rules that must always hold. `stet prove` proves what follows for every input, and
`stet test --scripts` runs the tests.

### Proved

The proofs about rankings and outages start from a study's *plan*, which is its four files once
they've been read, and stop before the results are saved or written as CSV. They trust Stet's graph
library, and say nothing of time or memory.

- **Plans are consistent.** A plan names only routers of its topology, has a candidate, and has both
  sources and receivers in each set. Files that agree in that way make a plan, though an upload still
  refuses one that's over a limit, or whose link costs differ by direction.
- **Routes are right.** Each source is paired once with each receiver of its set, and with no other.
  A shortest cost is that of the cheapest chain of links, and is missing only if there's none. A
  receiver uses its nearest member, with ties going to the lower router number, and is
  `receiver_cut_off` exactly when it reaches none. Unless it's on its source's router, its stretch is
  as defined above. That's never below one, even when it's rounded to four places with a half going
  up. The routes behind receivers.csv follow the same rules, with or without an outage.
- **Rankings are right.** Each candidate appears once, with the worst stretch and total cost of its
  own routes, or with only a count if any pair is cut off. The order is by worst stretch, total cost
  and name, with the unreachable last. No plan makes the ranking panic, unless a total overflows,
  which would take about 90 times the pairs that an upload may have.
- **Outages are right.** Exactly those that were asked for are tried, in order. Under each, a
  candidate's numbers follow the rules above, on what's left of the network, for exactly the pairs
  that aren't lost, and the lost pairs are counted exactly. An outage that breaks a candidate or loses
  every pair gives no stretch or total. The list behind resilience.csv has each candidate once, with
  the numbers and in the order given under Outages, and no worst stretch in it is below the ranking's.
- **Costs that differ by direction are never accepted,** in an upload or in any rerun. The search for
  them finds each two routers that disagree once, lowest first, with the cheapest cost each way, and
  finds no others. If it finds none, using a line backward never costs less than the cheapest line
  that the file gives for that direction.
- **Link changes change only what they name,** whatever the order of their lines. A named link gets
  just the file's lines that give a cost. The routers are the earlier ones and the ends of new links,
  each once. Changes that have been read give a new topology unless they remove a link that isn't
  there, remove one that they also give a cost, or leave too many routers or links. The rerun can
  still be refused for another reason, but if its form is accepted, its plan has that topology.
- **No route or job spoils a stored study.** A campus changes only its own rows. A study always has
  its plan. Its plan and results are never edited, and go when it does, though its job may stay
  queued for a while. It begins as `queued`, and stays `done` or `failed` once it is. It has a
  ranking, and the results of any outages that it asked for, exactly when it's `done`. Its stored
  title, creation time, `rerun_of` and `outages` never change. These proofs trust the store, and rest
  on a check: adding a study or saving its result panics if the rows that it finds break these rules.
- **The queue is bounded.** Adding a study never leaves its campus with over 1,000 jobs, counting
  those of deleted studies.
- **Studies are private,** trusting sign-in. A request can open only its own campus's rows, and
  looking up a study, its plan or its results gives the same answer whatever another campus has
  stored. That leaves out the workers, which read a plan and its `outages` for the campus that queued
  it, and the sizes of all campuses' studies, which decide whether an upload gets 507.

### Checked at run time

Every change is checked against the rules about stored studies above. It's also checked that saved
results have each of the study's candidates once and its outages in order, that a new plan's
directions agree, that no router is listed twice in a set, and that a campus keeps within its quota.
A stored plan is checked for consistency when it's loaded.

### Only tested

- Reading forms, files and queries is only tested. That includes their limits, what a rerun keeps,
  the status and words of each refusal, and that no line or query parameter is ignored.
- So is the path of a request. Tests show that a valid one is accepted, that a rerun, a deletion or a
  download acts on just what it names, that the plan that was read is saved, that a worker saves the
  results of the study's own plan, and that replies show a study as it was accepted.
- Every cell of the sheets is compared with a slow model, on drawn plans. The downloads after link
  changes are compared with those of a topology that was edited by hand.
- Tests show that an accepted study finishes, even after a crash or a full disk, and that trying
  outages doesn't panic. slow/outage_limit.py times four studies near the limit on outages.
- Tests show that campuses take turns at the workers, that one's backlog, uploads or downloads don't
  hold up or stop another's study, and when a request gets 429.
- The estimates of memory, and the 507, are tested by filling the server with nine shapes of study,
  restarting it and going on using it. slow/memory.py does the like with the largest study.
- The privacy of the list of studies, and of whole HTTP replies, is only tested. What their timing
  might give away isn't checked.
- Data that three earlier builds wrote is opened, downloaded and rerun.

## The finer points

### Settings and accounts

`HOST`, `PORT` and `DATA` change where the server listens and saves, and `HOSTS` lists any names that
it's called by. `STET_MEMORY` is explained under Memory.

An account is one campus, and may keep 500 studies of any size. **A campus has 20 sessions, and
another login ends the least recently used.** Its people share the account, so a script that logs in
at each run can sign the others out.

### Routes

| Route | What it does |
|-|-|
| `POST /join`, `POST /login` | Take a `name` and a `password`, and return a bearer `token` |
| `POST /logout`, `DELETE /me` | End the session, or delete the account and its studies (send the `password`) |
| `POST /studies` | Takes a multipart form with a `title`, the four files and optionally `outages`, and queues a study |
| `GET /studies`, `GET /studies/:id` | Show each study's `outages`, and its `status`: `queued`, and then `done` or `failed` |
| `GET /studies/:id/ranking.csv` | Lists the candidates, best first |
| `GET /studies/:id/receivers.csv` | Gives each pair's RP, costs and stretch, for `?candidate=NAME` or else the best one. With `?outage=NAME`, it's under that outage |
| `GET /studies/:id/resilience.csv` | Lists the candidates by how they survive the outages |
| `GET /studies/:id/outages.csv` | Shows what each outage does to `?candidate=NAME`, or else to the best one in ranking.csv |
| `POST /studies/:id/rerun` | Takes the files and fields that have changed, and queues a new study |
| `DELETE /studies/:id` | Deletes a study, even one that's queued |
| `GET /healthz` | Says whether the server is ready |

A download gets 409 unless its study is done. It takes only the query parameters that are shown for
it, once each and in lower case. Any other gets 400, with its name as the `field`, even if it's blank.

A pair's status is `routed`, `local` (on its source's own router), `receiver_cut_off` or
`source_cut_off`, and under an outage it may be `lost`. A number that doesn't exist is an empty cell.

### Files

Each file is UTF-8 CSV with a header. It may have up to 100 columns, no two with the same name, and
those that aren't listed here are ignored. A router is a number from 0 to 4,294,967,295, and a name
has up to 100 bytes.

| File | Columns | A line is | Most lines |
|-|-|-|-:|
| `topology` | `from,to,cost` | A two-way link that costs 1 to 16,777,215, or, as in `9,,`, a router with no links | 50,000 |
| `link_changes` | `from,to,cost` | In a rerun, a link to set or add, or, as in `1,2,`, one to remove | 50,000 |
| `sources` | `set,router` | A router that sends to all of that set's receivers | 1,000 |
| `receivers` | `set,router` | A router that receives that set's traffic | 100,000 |
| `candidates` | `candidate,router` | A placement. Lines that share a name make an anycast set | 2,000 |

A study may have 10,000 routers, 100,000 pairs, 100 members in an anycast set and a form of 16 MiB.
The largest takes 12 to 30 seconds, without outages.

**No cell may have a line break,** even in a column that's ignored, since a ditto mark (`"`) on two
lines looks just like one, and would swallow a line. The file gets 400, with the line where that cell
begins. Write a ditto mark as `""""`, as a spreadsheet saves it.

**Costs that differ by direction can't be studied.** A link may be listed once, or once each way. If
the cheapest line one way differs from the cheapest line back, as with `1,2,2` and `2,1,100`, the
upload or rerun gets 400 on `topology`. Make the two costs equal, or write parallel links with their
routers in the same order. Such a study from an earlier build keeps its results, which use the cheaper
cost both ways, but rerunning it takes a `topology` or `link_changes` that mend it.

### Changing a few links

A rerun's `link_changes` edits the earlier study's topology, and the result can be rerun in turn.
- Where the file names two routers, in either order, its lines take the place of **all** earlier
  lines between them. So `1,2,9` sets that link's cost, and several lines make parallel links.
- If the two had no link, it's added, along with any router that's new. **So a mistyped router is
  added with no warning,** and `1,22,9` for `1,2,9` looks like a change that made no difference.
- A line with an empty cost removes the link. Both routers stay, even with no links.

The file gets 400 on `link_changes` if a line doesn't have two different routers, if it removes a link
that the earlier study lacks or that it also gives a cost, or if it leaves over 10,000 routers or
50,000 links. So does one that's sent with `topology`, or in a first upload. Changes that leave two
directions disagreeing, even among their own lines, get 400 on `topology`.

### Outages

`outages` is `none`, `links`, or `all` for links and routers. Left out or blank, it's `none` in an
upload, and a rerun keeps the earlier study's. With `none`, resilience.csv and outages.csv get 404.

Outages happen one at a time, links first. `router-7` removes that router, its links and any member
on it. `link-2-7`, lower number first, removes every line between those two routers. **So parallel
links fail together,** and a study can't show what a spare link between the same two routers is
worth.

A pair is *lost* if its source's or receiver's router is gone, or no path joins them, and it counts
against no candidate. The other pairs are routed afresh on the network that's left. An outage
*breaks* a candidate if it leaves any of them cut off.

- **resilience.csv** has `rank,candidate,status,breaking_outages,worst_stretch,worst_outage`. The
  stretch is the worst over the intact network and every outage that doesn't break the candidate.
  `worst_outage` is the first that gives it, and is empty if none is worse than the intact network.
  The order is fewest breaking outages, then worst stretch, then rank in ranking.csv. A candidate
  that's `unreachable` there comes last, with no numbers.
- **outages.csv** has `candidate,outage,status,worst_stretch,total_cost,cut_off_pairs,lost_pairs`.
  The status is `reachable`, `unreachable` if the outage breaks the candidate, or `no_pairs` if every
  pair is lost.

**A study with outages may take 2,000,000,000 steps,** and a larger one gets 400 on `outages`, with
its own figure. That's usually up to about a minute, but a contrived study within the limit, such as
a hub with many parallel links, can take about 100 seconds.

    steps = (O + 1) × (2 × (R + L) × (S + C + 1) + P × (C + 5))

| | Counts |
|-|-|
| R | Routers |
| L | Topology lines that are links, so a link that's listed each way counts twice |
| O | Outages: the pairs of different routers that a line joins, plus R with `all` |
| S, C | Lines of `sources`, and of `candidates`, less any repeats |
| P | Source and receiver pairs |

With `all`, 500 routers, 1,000 links listed each way, 20 sources, 5,000 pairs and 50 candidate lines
make 945,630,000 steps, and take about 25 seconds.

### Memory

Studies are kept in memory as well as on disk. The server may use `STET_MEMORY`, or else all of its
container's or machine's memory. Half of that has to hold every campus's studies and their results,
including the queued ones, while each of three workers runs the largest study and the largest sheet is
made. **An upload or a rerun that wouldn't fit gets 507 `full`, and nothing is saved.**

The sizes are cautious estimates, worked out from a study's files, so they're the same after a
restart. Deleting studies makes room again. The other half is for requests, so a campus can still log
in, download and delete when there's no room for another study.

**Give it `STET_MEMORY=5G` for a campus that may keep 500 of the largest study,** and 4.5 GB more for
each further one. Even one such study needs 768M. These were measured:

| Study | Takes | Counts as | Fit in 1536M |
|-|-:|-:|-:|
| The largest, without outages | 2.3 MB | 4.4 MB | 100 |
| Its topology, with 10 sets of 10,000 receivers and 5 candidates | 1.5 MB | 2.5 MB | 265 |
| 2,000 candidates under 704 outages, which is about the most results | 42 MB | 92 MB | 5 |

Uploads, and downloads of receivers.csv and outages.csv, wait for a turn at the other half. **A
download gets 429 `busy` in these cases,** so a script should ask for a few at a time, or try again:
- At once, if its campus already has 200 of those two waiting or being made.
- At once, if it already has as many as there's room for sheets of this size in an eighth of the
  memory. That's never fewer than two, and with 1536M it's six of the largest study's.
- If it has waited 100 s.
- If sheets that clients have yet to read, and forms, already take an eighth of the memory. A client
  that has stopped reading may then be cut off.

Data that's over the limit, because an earlier build accepted it or the memory was lowered, loses
nothing. New studies get 507, and the server may need more memory before it can run the old ones or
let anyone log in.
