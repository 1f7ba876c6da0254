# Reviews

## 2027-01-09, of 39cda8d

### Bug: one setter's repeats of a forerun can cost rivals theirs
**Input.** In the week of 2027-01-04, with `NIGHT_SECONDS=60`, 17 s before a nightfall:
1. bo enters the sample, and ann enters this cluster. Its line is all 22 holds, in this order. Those marked `r` are rungs, and the rest are edges.

       240,120  300,122  213,134r  327,136  240,150  300,152  270,160  240,180  300,182  270,190  240,210
       300,212  270,220  270,250   270,40r  300,52   243,60   273,70   303,82   219,98   279,100  324,104r

2. ann sends `POST /routes/:id/foreruns` with `{"climber": "solveig"}` and the header `idempotency-key: k`. It gets 201, in under a second.
3. She sends the same request, under the same key, 200 times at once.
4. A second later, and 15 s before nightfall, bo asks for his first forerun, by pia.

**The right answer.** bo gets 201 at once, and ann's repeats get her first reply at next to no cost. They make no new forerun, and bo asked in good time with all three left. That's what happens to the same burst without the header: it's over in 1.3 s, and bo waits under 10 ms. README.md says that requests wait their turn, but that should be behind foreruns, of which ann has only three.

**What it did.** bo waited 15.6 s and got 409 `too_late`, so he had no forerun that night. Each repeat took as long as the first request, 0.4 to 0.7 s. With nightfall far off, the 200 took 121 s of CPU and kept four cores busy for 30 s, bo waited 29 s, and nine of the repeats got 503. ann still had two foreruns left, so she can do this all day from one account.

No data was lost, and rivals' reads and withdrawals weren't held up. It takes a slow route and a burst: 200 repeats on the sample did no harm.

### For the owner to decide
These are all as README.md or NOTES.md says, but could hurt a setter.
- **A withdrawal gives no foreruns back,** which is the open question in NOTES.md. After three foreruns and a withdrawal, the new route shows `{"foreruns": [], "left": 0}`.
- **An entry that's repeated under its idempotency key after a withdrawal** gets 200, with the withdrawn route shown as `waiting`. Her list is empty, so a setter who believes that reply misses the night.
- **The standings' `next` has a rival's account id,** and `?limit=1` steps through them. An id begins with the time at which its setter joined. No request takes one, so I found no other use for it.

### What else was tried, with no bug found
- 600 random routes on this week's face, and 1,800 foreruns, against a search written from README.md's rules. Hardest and total strains, grades, `line_grade`, skipped holds, `next_hold`, `stopped_by`, points and the paged standings all agreed. By that search, each of the last 520 weeks' samples is allowed and can be climbed.
- 30 clients on ten accounts entering, forerunning and withdrawing across one-second nights, with 28 kills. None of 2,894 withdrawn routes came back, every other route was climbed, and nobody had a fourth forerun.
- Strangers, a rival's ids and cursors, repeats under a key across a restart and a withdrawal, and leaving and rejoining while a route is climbed.
- Odd names in accounts, routes and pictures, odd ids, dates and numbers, and a body over the limit.
- 45 clusters of the whole kit. The slowest took 2.5 s to climb and 0.7 s to forerun, and the server 30 MB.
- Each data file cut short. The server either had everything or refused to start.

Not tried: a week's end, a full disk, or an earlier release's data, which the project's tests cover.

## 2027-01-09, of c63be45

**No new bug was found.** This review looked where the one above didn't. The code hasn't changed since, so that one's bug is still open.

### For the owner to decide
- **For ten minutes after joining or logging in, `DELETE /me` accepts a wrong password.** Nine minutes in, `{"password": "not my password"}` got 204, which deletes all of the setter's routes and standings. Eleven minutes in, it got 403 `bad_password`, as did a request with no body. The grace is deliberate, but neither README.md nor NOTES.md says that this request ever takes a password.
- **A clock that's wrongly ahead costs a setter the rest of that day.** Her waiting route is climbed at once. When the clock is put right, another entry for that night gets 409 `too_late`. That keeps rule 6, and the next night is as usual.

### What was tried
All of it was on the built server, with its clock shifted where a case needed that.
- **A week's end,** which was also a year's, with eight setters entering 23,000 times across midnight. Each night had the last route that was accepted for it, in the right week, and three foreruns. Also 40 days' downtime, and a change of `NIGHT_SECONDS` while routes were waiting.
- **Earlier releases' data,** written by builds of 3565e7f, b447b64, a1f86b9 and bc5987c, and upgraded both in turn and directly, after a kill. Routes, reports, replays, pictures and foreruns were the same byte for byte, waiting routes were climbed, and the standings agreed with the reports. Each old build refused the new data.
- **A disk that refused writes as full, across a nightfall.** An entry, a forerun and a withdrawal got 507 and changed nothing. Every route was climbed once there was room.
- **The data folder** reached through a link, opened by a second server, and replaced while in use, and its files removed or with a bit flipped. The server gave the right reply or an error, or refused to start.
- **590 setters on one night,** with 1,770 foreruns. A tenth of them left during the climbing, and the server was killed. The rest got their reports, and their ranks were right in pages of 1, 7 and 200. 3,000 altered cursors got no error, and no more rows than the caller had a right to.
- **Ten years of one setter's daily routes and foreruns.** They were listed in order, and her leaving took 2 s, for which other writes waited.
- **1,140 clusters, evolved to be slow,** on the four most crowded faces of the next ten years. The slowest took 3.8 s. The server reached 44 MB, where README.md says about 30.
- **Slow foreruns** during a flood of reads, 60 at once, after a hang-up, and beside a setter who kept withdrawing while hers climbed. She can do that without limit, but a rival's still took under a second.
- The sample of every week for the next 200 years, which all keep to the kit, the spacing and sound rock. Also logging out, account names that differ in case or accents, names that XML can't hold in pictures, and odd JSON.

Not tried: how the pictures look when they're drawn, or restoring a backup.
