# Shared Tree Stretch Studies

An HTTP service that helps a campus network team choose where its multicast rendezvous point (RP)
goes. The team uploads its topology, sources, receivers and candidate placements, and a background
study ranks the candidates by their worst *stretch*: a receiver's path cost through the RP, divided
by its shortest-path cost. It can also rank them by how they survive a failed link or router.
NOTES.md has the rules, and what was decided where the spec is silent.

An anycast path runs from the source to the receiver's nearest member. **That leaves out the
source's leg to its own nearest member,** so a set can score better here than under RFC 4610. With
links 1-2 at 10 and 1-3 at 4, a source on 1 and a receiver on 2, the set {2, 3} has a stretch of 1.0
here and 1.8 there.

## Running it

**Run it on a trusted network.** Anyone who can reach the service can join and take all of the
room for studies, since sign-up is open and the quota counts studies of any size.

    stet build && tmp/main

It listens on 127.0.0.1:8080 and saves to data/. `HOST`, `PORT` and `DATA` change those, and `HOSTS`
lists any names that it's called by. Studies are kept in memory too, so see Memory, below, for what
to give it in `STET_MEMORY`. From this folder:

    field() { sed -E "s/.*\"$1\":\"([^\"]*)\".*/\1/"; }
    TOKEN=$(curl -s 127.0.0.1:8080/join --json '{"name":"north","password":"a long password"}' | field token)
    api() { target=$1; shift; curl -s -H "Authorization: Bearer $TOKEN" "127.0.0.1:8080$target" "$@"; }

    ID=$(api /studies -F title=Spring -F topology=@example/topology.csv -F sources=@example/sources.csv \
      -F receivers=@example/receivers.csv -F candidates=@example/candidates.csv | field id)
    sleep 1; api /studies/$ID/ranking.csv
    api "/studies/$ID/receivers.csv?candidate=library"
    api /studies/$ID/rerun -F topology=@example/new-topology.csv
    ID=$(api /studies/$ID/rerun -F outages=all | field id)
    sleep 1; api /studies/$ID/resilience.csv

The ranking is:

    rank,candidate,status,worst_stretch,total_cost,cut_off_pairs
    1,core-pair,reachable,1.0000,40,0
    2,library,reachable,1.2500,45,0
    3,dorms,reachable,2.2500,65,0
    4,annex,unreachable,,,2

## Routes

| Route | What it does |
|-|-|
| `POST /join`, `POST /login` | Take a `name` and a `password`, and return a bearer `token`. An account is one campus |
| `POST /logout`, `DELETE /me` | End the session, or delete the account and its studies (send the `password`) |
| `POST /studies` | Takes a multipart form with a `title`, the four files and optionally `outages`, and queues a study |
| `GET /studies`, `GET /studies/:id` | Show each study's `outages`, and its `status`: `queued`, and then `done` or `failed` |
| `GET /studies/:id/ranking.csv` | The candidates, best first. Every download gets 409 unless the study is done |
| `GET /studies/:id/receivers.csv` | The RP, costs and stretch of each source and receiver pair, for `?candidate=NAME` or else the best one. With `?outage=NAME`, it's under that outage |
| `GET /studies/:id/resilience.csv` | The candidates, by how they survive the outages |
| `GET /studies/:id/outages.csv` | What each outage does to `?candidate=NAME`, or else to the best one in ranking.csv |
| `POST /studies/:id/rerun` | Queues a new study. Its form has only the files and fields that have changed, and may have `link_changes` in place of `topology` |
| `DELETE /studies/:id` | Deletes a study, even one that's queued |
| `GET /healthz` | Says whether the server is ready |

A download takes only the query parameters that are shown for it, once each and in lower case. Any
other gets 400, with its name as the `field`, even if it's blank.

A pair's status is `routed`, `local` (on its source's own router), `receiver_cut_off` or
`source_cut_off`, and under an outage it may be `lost`. A number that doesn't exist is an empty cell.

## Files

Each is UTF-8 CSV with a header. It may have up to 100 columns, no two with the same name, and those
that aren't listed here are ignored. A router is a number from 0 to 4,294,967,295, and a name has up
to 100 bytes.

**No cell may have a line break,** even in a column that's ignored, since a ditto mark (`"`) on two
lines looks just like one, and would swallow a line. The file gets 400, with the line where that cell
begins. Write a ditto mark as `""""`, as a spreadsheet saves it.

| File | Columns | A line is | Most lines |
|-|-|-|-:|
| `topology` | `from,to,cost` | A two-way link that costs 1 to 16,777,215, or, as in `9,,`, a router with no links | 50,000 |
| `link_changes` | `from,to,cost` | In a rerun, a link to set or add, or, as in `1,2,`, one to remove | 50,000 |
| `sources` | `set,router` | A router that sends to all of that set's receivers | 1,000 |
| `receivers` | `set,router` | A router that receives that set's traffic | 100,000 |
| `candidates` | `candidate,router` | A placement. Lines that share a name make an anycast set | 2,000 |

**Costs that differ by direction can't be studied.** A link may be listed once, or once each way. If
the cheapest line from one router to another differs from the cheapest line back, as with `1,2,2`
and `2,1,100`, the upload or rerun gets 400. Make the two costs equal, or write parallel links with
their routers in the same order. A study that was accepted before this rule keeps its results, which
use the cheaper cost both ways, but rerunning it takes a mended topology, or `link_changes`
that mend it.

A study may have 10,000 routers, 100,000 source and receiver pairs, 100 members in an anycast set
and a form of 16 MiB. The largest takes 12 to 30 seconds, without outages. A campus may keep 500 studies.

## Changing a few links

A rerun's `link_changes` edits the earlier study's topology, and the order of its lines doesn't matter.
- Where it names two routers, in either order, its lines take the place of **all** earlier lines
  between them. So `1,2,9` sets that link's cost, and several lines make parallel links.
- If the two had no link, it's added, along with any router that's new.
- A line with an empty cost removes the link. Both routers stay, even with no links.

example/link-changes.csv makes one link dearer, joins the annex to the campus, and removes a link:

    from,to,cost
    2,3,50
    9,1,2
    4,5,

Going on from the commands above:

    ID=$(api /studies/$ID/rerun -F link_changes=@example/link-changes.csv | field id)
    sleep 1; api /studies/$ID/ranking.csv

The ranking is now:

    rank,candidate,status,worst_stretch,total_cost,cut_off_pairs
    1,core-pair,reachable,1.0000,40,0
    2,annex,reachable,1.2000,48,0
    3,library,reachable,2.0000,60,0
    4,dorms,reachable,3.0000,80,0

The new study can itself be rerun, with more changes or without. These get 400 on `link_changes`:
- A line that doesn't have two different routers.
- Removing a link that the earlier study doesn't have, or one that the file also gives a cost.
- Sending the file with `topology`, or in a first upload.
- Changes that leave over 10,000 routers or 50,000 links.

Changes that leave two directions disagreeing get 400 on `topology`.

## Outages

`outages` is `none`, `links`, or `all` for links and routers. Left out or blank, it's `none` in an
upload, and a rerun keeps the earlier study's. With `none`, resilience.csv and outages.csv get 404.

Outages happen one at a time, links first. `router-7` removes that router, its links and any member
on it. `link-2-7`, lower number first, removes every line between those two routers. **So parallel
links fail together,** and a study can't show what a spare link between the same two routers is
worth.

A pair is *lost* if its source's or receiver's router is gone, or no path joins them, and it counts
against no candidate. The other pairs are routed afresh on the network that's left. An outage
*breaks* a candidate if it leaves any of them cut off.

- **resilience.csv** has `rank,candidate,status,breaking_outages,worst_stretch,worst_outage`. The
  stretch is the worst over the intact network and every outage that doesn't break the candidate.
  `worst_outage` is the first that gives it, and is empty if none is worse than the intact network.
  The order is fewest breaking outages, then worst stretch, then rank in ranking.csv. A candidate
  that's `unreachable` there comes last, with no numbers.
- **outages.csv** has `candidate,outage,status,worst_stretch,total_cost,cut_off_pairs,lost_pairs`.
  The status is `reachable`, `unreachable` if the outage breaks the candidate, or `no_pairs` if every
  pair is lost.

**A study with outages may take 2,000,000,000 steps,** which is up to about a minute. A larger one
gets 400 on `outages`, with its own figure.

    steps = (O + 1) × (2 × (R + L) × (S + C + 1) + P × (C + 5))

| | Counts |
|-|-|
| R | Routers |
| L | Topology lines that are links, so a link that's listed each way counts twice |
| O | Outages: the pairs of different routers that a line joins, plus R with `all` |
| S, C | Lines of `sources`, and of `candidates`, less any repeats |
| P | Source and receiver pairs |

With `all`, 500 routers, 1,000 links listed each way, 20 sources, 5,000 pairs and 50 candidate lines
make 945,630,000 steps, and take about 25 seconds.

## Memory

The server may use `STET_MEMORY`, as in `STET_MEMORY=5G`, or else all of its container's or machine's.
**An upload or a rerun gets 507 `full`, and nothing is saved, unless all of this fits in half of it:**
- Every campus's studies and their results, including the new one and any that are still queued.
- Three runs of the largest of them, since there are three workers.
- Making the largest sheet.

The sizes are cautious estimates, worked out from a study's files, so they're the same after a
restart. Deleting studies makes room again. The other half is for requests, so a campus can still log
in, download and delete when there's no room for another study.

**Give it `STET_MEMORY=5G` for a campus that may keep 500 of the largest study,** and 4.5 GB more for
each further one. Even one such study needs 768M. These were measured:

| Study | Takes | Counts as | Fit in 1536M |
|-|-:|-:|-:|
| The largest, without outages | 2.3 MB | 4.4 MB | 100 |
| Its topology, with 10 sets of 10,000 receivers and 5 candidates | 1.5 MB | 2.5 MB | 265 |
| 2,000 candidates under 704 outages, which is about the most results | 42 MB | 92 MB | 5 |

Uploads, and downloads of receivers.csv and outages.csv, wait for a turn at the other half. **A
download gets 429 `busy` in these cases,** so a script should ask for a few at a time, or try again:
- At once, if its campus already has 200 of those two waiting or being made.
- At once, if it already has as many as there's room for sheets of this size in an eighth of the
  memory. That's never fewer than two, and with 1536M it's six of the largest study's.
- If it has waited 100 s.
- If sheets that clients have yet to read, and forms, already take an eighth of the memory. A client
  that has stopped reading may then be cut off.

Data that's over the limit, because an earlier build accepted it or the memory was lowered, loses
nothing. New studies get 507, and the server may need more memory before it can run the old ones or
let anyone log in.

## What's proved, and what isn't

**Proved of a ranking,** starting from a study's plan, which is its four files once they've been read:
- A plan names only routers that are in its topology, each of its sets has both sources and
  receivers, and it has a candidate. Files that agree in that way make a plan, though an upload
  still refuses one that's over a limit, or whose directions disagree.
- Each source is paired exactly once with each receiver of its set, and with no other.
- A shortest cost is that of the cheapest chain of links, and is missing only if there's no chain.
- A receiver uses its nearest member, with equal costs going to the lower router number, and is
  `receiver_cut_off` exactly when it reaches none. Unless it's on its source's router, its stretch is
  the cost from the source to that member and on to it, over the shortest cost.
- That stretch is never below one, even as it's shown. It's rounded to the nearest fourth place,
  with a half going up.
- The ranking has each candidate once, with the worst stretch and the total path cost of its own
  routes. If any pair is cut off, it has a count of those pairs and no other numbers.
- It's in order of worst stretch, total cost and name, with the unreachable ones last.
- The pairs and routes behind receivers.csv follow the same rules.
- No plan makes the ranking panic. That leaves out adding up a candidate's total, which could only
  overflow with about 90 times the pairs that an upload may have.

**Proved of outages,** starting from a plan and its ranking:
- Every outage that was asked for is tried, in order, and no other is.
- Under each, a candidate's stretch, total and count of cut-off pairs follow the rules above, on the
  links and members that are left, for exactly the pairs that aren't lost. An outage that breaks it,
  or loses every pair, gives no stretch or total. The count of lost pairs is exact.
- The pairs and routes behind receivers.csv under an outage follow the same rules.
- The list behind resilience.csv has each candidate once, in the order given under Outages, with its
  count of breaking outages, its worst stretch and the first outage that gives it. One that's
  unreachable in the ranking has none of those.
- That worst stretch is never below the candidate's worst stretch in the ranking.

That trying outages doesn't panic is only tested.

These proofs trust the claims of Stet's graph library, and say nothing of time or memory. They stop
before the results are saved, or laid out as CSV.

**Proved of a topology's directions,** once its file has been read:
- The search for routers that disagree finds every such pair once and no others, lowest first, with
  the cheapest cost each way.
- If it finds none, then using a line backward never costs less than the cheapest line that the file
  gives for that direction.
- Reading an upload's or a rerun's form never gives a plan that has such a pair, even if the rerun
  keeps its topology or changes a few links. The refusal's status and words are only tested.

**Proved of link changes,** once their file has been read:
- A link that the file doesn't name is exactly as it was. One that it names has just the file's lines
  that give a cost. The order of the file makes no difference.
- The new topology has each earlier router and each end of a new link once, and no other router.
- Changes are refused if they remove a link that isn't there, remove one that they also give a cost,
  or leave too many routers or links.
- Any other changes give a new topology. The rerun can still be refused after that, as when two
  directions now disagree, or the study is now too large for its outages.
- If the rerun's form is accepted, the plan that's read from it has that new topology.

It's only tested that a valid rerun is accepted, starts from the study that was named, and saves that
plan. So are the refusals' status, words and line numbers, and that the downloads match those of a
topology that was edited by hand.

**Proved of every route and job,** and also checked at each change:
- A campus changes only its own rows.
- A study always has its plan, and its plan and results go when it does. Its job may stay in the
  queue for a while. A plan or a result is never edited.
- A study begins as `queued`, and once it's `done` or `failed` it stays so. It has a ranking exactly
  when it's `done`, and its outages' results exactly when it's `done` and asked for some.
- A stored study's title, creation time, `rerun_of` and `outages` never change. That the replies show
  them as they were accepted is only tested.

These trust the store. Adding a study and saving its result first test that the rows they find obey
these rules, and panic if not. That a valid request is accepted is only tested, and so is that a
deletion removes the study that was asked for and no other.

**Proved of the queue:** adding a study never leaves its campus with over 1,000 jobs, counting those
of deleted studies.

**Proved of privacy,** trusting sign-in:
- A request can open only its own campus's stored rows. That leaves out the workers, which read a
  plan and its `outages` for the campus that queued it. It also leaves out the sizes of all campuses'
  studies, which decide whether an upload gets 507.
- Looking up a study, its plan or its results gives the same answer or refusal, whatever another
  campus has stored. The list of studies and the whole HTTP replies are only tested for that, and
  how long they take isn't checked.

**Checked at run time:** a saved ranking names each of its plan's candidates once and no others, no
router is listed twice in a set, a campus keeps at most 500 studies, no plan is saved for a new
study if its two directions disagree, and a stored plan is still consistent when it's loaded. The
saved results of outages have each of the study's outages in order, and each of its candidates once.

**Only tested:**
- Reading the files and `outages`, their limits, which files may be sent together, and what a rerun
  keeps. That includes that no line is swallowed by another.
- That a download refuses any query parameter that it doesn't take.
- The estimates of memory, and that a study is refused when there's no room. test/full_memory.py fills
  the server with nine shapes of study and restarts it. Each study has to finish, and campuses have to
  log in, download and delete. slow/memory.py does the like with the largest study.
- That a study within the limit on outages takes about a minute. slow/outage_limit.py times four.
- Writing the sheets. Every cell under the headers is compared with a slow model on drawn plans,
  including those with pairs cut off, and ranking.csv is compared with receivers.csv.
- That a worker saves the results of the study's own plan, and a download reads that study's, for the
  candidate and the outage that were named.
- That an accepted study finishes, even after a crash or a full disk.
- That a study saved before disagreeing topologies were refused still opens, finishes and keeps its
  downloads, on data that the earlier build wrote. The same goes for opening and rerunning one that
  was saved before there were outages, or has a line break in a name.
- That campuses with backlogs take turns at the workers, and don't hold up another campus.
- That a campus's many uploads or downloads don't hold up another's study, or stop it by taking its
  memory, and when they get 429.
