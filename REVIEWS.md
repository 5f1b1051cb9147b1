# Reviews

## 2027-01-09, of 304fa65
Two bugs, both only when memory is full. With room to spare, I found none.

### Bugs, worst first
To *fill memory* below, clients in circles reply to their own posts with 2,000 `🏃` each, until ten
replies in a row get 507, as in test/full_memory.stet.

**1. In a full memory, a practice with many requests to be kept apart gets 507 for more of them, and
for deleting an account, before the reserve is gone.**
- Input: start with `STET_MEMORY=256M`. Seat 500 clients in circles of five, and have client `i` ask
  to be kept apart from the 42 clients from `i + 10` on, wrapping around. Fill memory. Then, from one
  caller without a pause, have each client in turn `PUT /me/apart/:id` about one more.
- Right answer: 204. NOTES.md says that a request within the quota "is still accepted", "and so is
  deleting an account". README.md says that requests get 507 only once the reserve is gone, and that
  at this setting it lasted for over 6,000.
- What it did: the 127th got 507, and in a second run the 137th. Hundreds of later ones got 204, so
  the reserve wasn't gone. Starting from 46 each, the 806th got 507, and later 429 in a row did, sent
  ten a second. Starting from 49 each, after 100 more requests, the third `DELETE /clients/:id` and
  then three `DELETE /me` got 507, and ten seconds later deleting worked again.
- It depends on timing, and needs a large practice. Starting from 2 or 20 each, 2,000 more all got 204.

**2. On a small server with a full memory, a client can't delete their account.**
- Input: start with `STET_MEMORY=64M`, the setting of test/full_memory.stet. Seat 180 clients in
  circles of six, and fill memory. One of them sends `DELETE /me` with the right password.
- Right answer: 204, by the same line of NOTES.md.
- What it did: 503 `unavailable`, on every try, and after a restart too. The trainer's
  `DELETE /clients/:id` got 204. `POST /login` got 503 as well, so someone who isn't logged in can't
  ask to be kept apart either. At 128M and 256M, both routes worked.

### For the owner to decide
I saw each of these. README.md or NOTES.md allows all but the last two, but they could hurt someone.
- **A request to be kept apart can be lost without anyone being told.** Ann asks about Ed, forgets her
  password, and is deleted and invited again, which is the only cure. Her list is then empty, and the
  trainer's move of her into Ed's circle gets 200. Likewise, someone who deletes their own account and
  is invited back under another name can be seated with the person who asked about them.
- **A return from a break can give a request away.** While Di is away, Cy asks to be kept apart from
  her. Di comes back unplaced, though her circle has three of its six seats free and all her old mates.
- **A break often can't be undone.** Pausing and at once resuming one of a smallest circle leaves all
  of it unplaced. Someone whose circle a plan merged while she was away comes back unplaced too, and
  the next plan put her in a new circle with two strangers.
- **Any member can close a smallest circle,** by asking to be kept apart from a mate and withdrawing.
- **An avoided person's posts can show again for a moment.** With the name reused right after the
  deletion, one `GET /posts` of the asker's had them, and the next didn't.
- **A return can get 507 in a full memory,** as the 129th active client, or the 129th seated one. A
  retry three seconds later worked.
- **A plan can miss seats.** With 12 unplaced and 45% of their pairs kept apart, 9 of 200 plans left out
  one to three people though all could be seated. With 10% of pairs, none did.
- **A wrong clock stops the monthly plans.** After it was a year ahead for 20 seconds, none was made in
  the next two months.
- **A large practice can't get a plan in a full memory.** With 500 clients at 256M, `POST /plans` gets
  500, "it may have been done". Neither document says what happens to plans then.
- **One line of NOTES.md is too strong:** that an overlooked client leaves a lively circle of the
  smallest size only by a swap. A plan placed a newcomer in such a circle, and then moved her out with
  no swap. That seems the better outcome, so I'd change the line.

### What I tried, and found nothing in
- 100 drawn histories of 500 steps on the built server, against a model of my own: moves, breaks (903
  returns to a circle), requests, deletions, reused names, plans, posts, replies and kills. It compared
  the circles, every page of the lists, `reply_count`, the feed, the counts and the refusals.
- 1,500 drawn intakes: up to 8 unplaced against a full search, for seats and friendships, and 11 to 24
  without requests, for seats.
- Plans for 500 unplaced, with seven patterns of friends and requests and nine pairs of limits. The
  slowest took 1.2 s.
- Another practice's trainer and client, repeated idempotency keys, two returns racing for one seat, a
  kill right after six deletions, and data from the build before the journal and breaks.
- Odd text, bodies, cursors and spellings of a name. In scenes, the edges of 7 and 14 days, and a clock
  set back during a break.
