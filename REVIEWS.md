# Reviews

## 2027-01-07, at fb59a81

### Bug: one campus's waiting downloads stop another campus's study
**Input.** Start the server with `STET_MEMORY=1536M`. North and South each upload `largest_study()`
from test/helpers.py, and wait for it. South reruns its study with no changes. A second later, North
asks for `receivers.csv?candidate=NAME` for the first 800 candidates in its ranking, all at once, as
a script that fetches every candidate's sheet might.

**Right answer.** South's study runs on, and takes about its usual 23 s. NOTES.md's rule 6 says that
it doesn't wait for another campus's downloads. North's are worked out two at a time, and the rest
wait or get 429.

**What happened.** The server went from under 100 MB to 1.1 GB, with only three studies stored.
South's study was stopped and began again, and the log says `try 1 of … in studies failed, so it
will be retried: the study was stopped`. That happened in all four runs:

| North's downloads | South's study |
|-|-|
| 800 | Stopped once, and done in 41 s |
| 800 | Stopped twice, and done in 33 s |
| 1,901 | Stopped once, and done in 47 s |
| 1,901, while South also uploaded and downloaded | Stopped once, and done in about 90 s |

North got almost nothing either. In that last run, 2 of its downloads succeeded, 431 got 429, and
1,468 got 503 "low on memory". No study was lost. With 100 downloads, South took 25 s and wasn't
stopped. With `STET_MEMORY=3G` and 1,901 downloads, it wasn't stopped in three runs, though the
server reached 2.2 GB and about 900 of North's downloads got 503.

### For the owner to decide
Each of these was tried, and could mislead or hold up a team. The base is the ticket's.
- **A mistyped router in `link_changes` looks like a change that made no difference.** `1,22,9`, for
  `1,2,9`, adds a router 22 as the ticket says, and gives the base's ranking with no warning.
- **A misspelled query is ignored.** On the base with outages, `receivers.csv?outages=link-1-2` gives
  the intact network's 1.0000, where `?outage=` gives 1.5000. The form's field is `outages`, and the
  sheet doesn't say which network it shows.
- **Changes that disagree are refused on `topology`,** as `1,2,9` with `2,1,5` are, though no such
  file was sent. That's the open question in NOTES.md.
- **A study within the limit on outages can take well over a minute.** A hub with 1,000 spokes, each
  with 50 parallel lines from dearest to cheapest, 1 pair and 17 candidates, counts 1,939,998,060
  steps with `links`. It took 94 s, and 102 s in another run. Four other shapes took 12 to 59 s.
- **When memory is nearly full, accepted studies stay `queued` with no reason given.** At 1536M, 40
  studies of 2,000 candidates and 704 outages were all accepted. 26 finished, and 14 were retried in
  vain, even after a restart. Deleting two let two more finish. README.md does warn about memory.
- **Three rules that are already written down can still surprise.** An anycast set leaves out the
  source's leg, so README.md's {2, 3} ties with an RP on the source. A doubled link to an RP still
  counts as a breaking outage. If the only receiver is on its source's router, an RP that's 100 away
  ties with one on that router.

### Tried, with nothing wrong
- 11,417 drawn studies and chained reruns, with every download compared with a separate model. They
  had ties, parallel links, cut-off routers, extreme numbers, deleted bases and restarts. Another
  10,717 drawn changes were refused on the right field.
- About 75 odd files and forms, 31 odd candidate names, and 16 MB files of blank lines or padding.
- A stranger and another campus on each study route, a repeated `idempotency-key`, 520 reruns from 16
  callers against the quota, and an account that left and joined again.
- Six stops and restarts during the largest study, 1.4 million stored scores across a restart, and
  six campuses with backlogs beside a seventh.
- A second server on the same data, which is refused, as is a log with a changed bit. A log that's
  cut short keeps what came before the cut, and the server says what it dropped.
- README.md's commands, which print what it shows.

## 2027-01-07, second review, at d2b96f5

The code is the same as in the review above, so its bug is still open, and wasn't tried again.

### Bug: with the memory that README.md advises, a restart leaves accepted studies queued
**Input.** Start the server with `STET_MEMORY=1536M`, which is what README.md allows for a campus
that keeps 500 large studies. One campus uploads `largest_study()` from test/helpers.py, with no
outages, and waits for it. It reruns that 499 times, one request after another, and each gets 202.
A minute or two later, stop the server and start it again with the same setting.

**Right answer.** The studies go on finishing, about two every 25 s as they did before the restart,
and the finished ones download. NOTES.md's rule 6 says that an accepted study gets its results, even
after a crash. The campus is within its quota, and the server has the memory that README.md asks for.

**What happened.** No study finished after the restart, and every request for the first study's
receivers.csv got 503. Its ranking.csv still came. The workers kept starting studies, and the log
says of each `the study was stopped`.

| Stopped by | Done before | Still `queued` after |
|-|-:|-|
| SIGKILL | 11 | 489, for 90 s, and for six minutes after another restart |
| SIGTERM | 7 | 493, for the 150 s that it was watched |

At startup the log gives 1,108 MB in use, which is 2.2 MB a study where README.md says about 1.3 MB.
Memory was tight before the restart too, when 2 of 8 such downloads got 503 in the first run. No study
was lost, and with `STET_MEMORY=2G` the same data ran and downloaded again. 500 finished studies with
the same topology and as many pairs, but 10 sources, 5 candidates and short names, were fine at 1536M.

### For the owner to decide
Each of these was tried. The base is the ticket's.
- **After a restart with full memory, nobody can log in.** At 1536M, two campuses kept 839 of those
  lighter studies, and the next got 507. Logging in still worked until a clean restart. Then it got
  503, or in another run 507, even for a third campus that had only the base. Deleting studies frees
  memory, but takes a token from before. Deleting 30 wasn't enough, and 40 was, as was a restart at
  2G. README.md warns that memory can be filled, but not of this.
- **Ditto marks in an ignored column drop a line with no warning.** Under `from,to,cost,note`, the
  lines `3,4,2,"` and `1,2,1,"` are one line of valid CSV. So the base lost its link 1-2, and `edge`
  came first in place of `core`. A file that's typed by hand could have them.
- **A `link_changes` file that's cut short can remove a link.** `1,2,9` cut to `1,2,` is accepted as
  a removal, and no reply says what was changed. Likewise, `1,2,1,000` under `from,to,cost,note` is
  a cost of 1.
- **A different upload under a used `idempotency-key` gets 409 `already_done`,** though it was never
  saved. NOTES.md allows that. A true repeat of a rerun gets 404 in place of 409 once its base has been
  deleted, though that rerun was saved.
- **A campus has only 20 sessions,** and another login ends the one that was used least recently. Its
  people share the account, so a script that logs in at each run can sign the others out. Neither
  README.md nor NOTES.md says so.

### Tried, with nothing wrong
- 20 kills during 2,131 reruns and their deletions, some while the log was being rewritten. No kept
  study was lost, no deleted one came back, and all 238 that were left had the right ranking.
- The data folder moved, replaced and removed while in use, and reached through a link. A log that
  couldn't grow, and then could. Each upload was either refused or kept.
- 400 reruns of the largest study at once, and 40 stalled uploads, beside another campus. Deleting
  an account with 400 large studies queued, which freed its memory and disk.
- A chain of 10,000 routers at the highest cost, whose totals were exact. Router numbers that look
  like IPv4 addresses, or are multiples of 2^18, which took about as long as drawn ones.
- A 41 MB receivers.csv, 1.4 million scores with large numbers, and 1,000 long set names with outages.
- 21 ways to write a cost, and about 35 odd headers, forms, queries and ids.
