# Reviews

## 2027-01-09, of 304fa65
Two bugs, both only when memory is full. With room to spare, I found none.

### Bugs, worst first
To *fill memory* below, clients in circles reply to their own posts with 2,000 `🏃` each, until ten
replies in a row get 507, as in test/full_memory.stet.

**1. In a full memory, a practice with many requests to be kept apart gets 507 for more of them, and
for deleting an account, before the reserve is gone.**
- Input: start with `STET_MEMORY=256M`. Seat 500 clients in circles of five, and have client `i` ask
  to be kept apart from the 42 clients from `i + 10` on, wrapping around. Fill memory. Then, from one
  caller without a pause, have each client in turn `PUT /me/apart/:id` about one more.
- Right answer: 204. NOTES.md says that a request within the quota "is still accepted", "and so is
  deleting an account". README.md says that requests get 507 only once the reserve is gone, and that
  at this setting it lasted for over 6,000.
- What it did: the 127th got 507, and in a second run the 137th. Hundreds of later ones got 204, so
  the reserve wasn't gone. Starting from 46 each, the 806th got 507, and later 429 in a row did, sent
  ten a second. Starting from 49 each, after 100 more requests, the third `DELETE /clients/:id` and
  then three `DELETE /me` got 507, and ten seconds later deleting worked again.
- It depends on timing, and needs a large practice. Starting from 2 or 20 each, 2,000 more all got 204.

**2. On a small server with a full memory, a client can't delete their account.**
- Input: start with `STET_MEMORY=64M`, the setting of test/full_memory.stet. Seat 180 clients in
  circles of six, and fill memory. One of them sends `DELETE /me` with the right password.
- Right answer: 204, by the same line of NOTES.md.
- What it did: 503 `unavailable`, on every try, and after a restart too. The trainer's
  `DELETE /clients/:id` got 204. `POST /login` got 503 as well, so someone who isn't logged in can't
  ask to be kept apart either. At 128M and 256M, both routes worked.

### For the owner to decide
I saw each of these. README.md or NOTES.md allows all but the last two, but they could hurt someone.
- **A request to be kept apart can be lost without anyone being told.** Ann asks about Ed, forgets her
  password, and is deleted and invited again, which is the only cure. Her list is then empty, and the
  trainer's move of her into Ed's circle gets 200. Likewise, someone who deletes their own account and
  is invited back under another name can be seated with the person who asked about them.
- **A return from a break can give a request away.** While Di is away, Cy asks to be kept apart from
  her. Di comes back unplaced, though her circle has three of its six seats free and all her old mates.
- **A break often can't be undone.** Pausing and at once resuming one of a smallest circle leaves all
  of it unplaced. Someone whose circle a plan merged while she was away comes back unplaced too, and
  the next plan put her in a new circle with two strangers.
- **Any member can close a smallest circle,** by asking to be kept apart from a mate and withdrawing.
- **An avoided person's posts can show again for a moment.** With the name reused right after the
  deletion, one `GET /posts` of the asker's had them, and the next didn't.
- **A return can get 507 in a full memory,** as the 129th active client, or the 129th seated one. A
  retry three seconds later worked.
- **A plan can miss seats.** With 12 unplaced and 45% of their pairs kept apart, 9 of 200 plans left out
  one to three people though all could be seated. With 10% of pairs, none did.
- **A wrong clock stops the monthly plans.** After it was a year ahead for 20 seconds, none was made in
  the next two months.
- **A large practice can't get a plan in a full memory.** With 500 clients at 256M, `POST /plans` gets
  500, "it may have been done". Neither document says what happens to plans then.
- **One line of NOTES.md is too strong:** that an overlooked client leaves a lively circle of the
  smallest size only by a swap. A plan placed a newcomer in such a circle, and then moved her out with
  no swap. That seems the better outcome, so I'd change the line.

### What I tried, and found nothing in
- 100 drawn histories of 500 steps on the built server, against a model of my own: moves, breaks (903
  returns to a circle), requests, deletions, reused names, plans, posts, replies and kills. It compared
  the circles, every page of the lists, `reply_count`, the feed, the counts and the refusals.
- 1,500 drawn intakes: up to 8 unplaced against a full search, for seats and friendships, and 11 to 24
  without requests, for seats.
- Plans for 500 unplaced, with seven patterns of friends and requests and nine pairs of limits. The
  slowest took 1.2 s.
- Another practice's trainer and client, repeated idempotency keys, two returns racing for one seat, a
  kill right after six deletions, and data from the build before the journal and breaks.
- Odd text, bodies, cursors and spellings of a name. In scenes, the edges of 7 and 14 days, and a clock
  set back during a break.

## 2027-01-09, of 29b761a
A second look at the same code, where the review above didn't go: mostly plans once weeks have passed,
on the built server with its clock moved. Two more bugs, both in plans. I didn't retry the two above.

### Bugs, worst first
**1. A large, talkative practice that's being regrouped gets no monthly plan, and isn't told.**
- Input: with limits of 2 to 12, seat 500 clients at random in circles of six. Each writes two posts,
  and every mate answers both. Shuffle them into new circles of six, and do that again. Client `i` is
  mutual friends with the 25 clients on either side of `i`, wrapping around. The trainer sets limits of
  11 to 12, and has to unplace everyone to do so. Eight days later, the month turns.
- Right answer: a new `pending` plan. NOTES.md says that one "is made on the first of each month", and
  README.md gives 0.7 s for a plan for 500 clients.
- What it did: `GET /plans/latest` still had January's plan on 6 February, and after a restart. The log
  shows seven tries that each "used more CPU time than `limits`" allows, and then "gave up". The next
  came in March. `POST /plans` did seat all 500, in 17 s. Another practice wasn't held up.
- It depends on the machine, and needs hundreds of unplaced who have bonds. With ten friends each and
  limits of 8 to 10, `POST /plans` took 11 s, and the monthly plan came at its second try. With limits
  of 3 to 6, the input above took 9 s. One round of circles, with 50 scattered friends each, took 2 s.

**2. A plan seats a newcomer in a quiet circle for a friend's sake, and moves that friend out of it.**
- Input: A, B, C and D are in circle 1, and never post. E, F and G are in circle 2, and each has two
  answered posts. X is unplaced. The mutual friends are A and X, B and C, and C and D. A, E, F and G
  train on Monday mornings. After 15 days, `POST /plans`.
- Right answer: X and A end up together, and either circle has room for both. NOTES.md says that after
  seats and bonds, a plan keeps the unplaced "with their mutual friends", and that a friend counts for
  more than shared times or a lively circle. README.md says that with up to ten unplaced, it finds the
  seating that keeps most friendships.
- What it did: it placed X in circle 1, and moved A to circle 2. So X is among strangers in the quiet
  circle. Without the friendship, the plan puts both X and A in circle 2, so naming each other is what
  parted them.
- It's rare: a newcomer lost a friend in this way 3 times in 2,385 drawn plans.

### For the owner to decide
I saw each of these. Neither document rules them out, but they could hurt someone.
- **Nobody can look up a client who is on a break, to ask to be kept apart from them.** `GET /people`
  leaves Ed out while he's away, so Nan, who joins his circle then, has no id for him. His return puts
  him straight in with her. A client who is on a break gets 403 for `GET /people`, with the same effect.
- **A plan can leave someone unplaced beside a seat that it has just freed.** With limits of 3 to 4,
  A, B, C and D are quiet, E, F and G are lively, and X is to be kept apart from E. The plan moves A to
  E's circle, and leaves X out. A second plan, right after approving that one, seats X.
- **What's written while the clock is ahead stays recent until that date comes.** Ann wrote 20 posts
  while it was a year ahead. Two months after it was put right, she still got 429 `too_many_posts`, and
  was still `waiting` in her mates' feeds.
- **The server's log tells who asked to be kept apart from whom,** by their ids, in its line for
  `PUT /me/apart/:id`. Neither document warns whoever keeps the logs.
- **"Erased moments later" isn't true of the disk.** A deleted client's posts were still in the data
  folder three seconds later, and gone after a restart. The store allows itself a day.

### What I tried, and found nothing else in
- 202 drawn practices of 150 days each, with talk, friends, requests, breaks and deletions. I compared
  `GET /activity` with a model of my own, and checked 2,385 plans, monthly and by hand, for whom they
  may move and where, their reasons about friends and bonds, and what approving them did.
- 36 drawn histories that began on 9689bcf or 0779a03 and went on after the upgrade, some by way of
  both. Lists, replies and requests matched my model.
- 400,000 calls from 12 callers at once, with 14 kills, and 35 accounts deleted and their names reused.
  None got a 5xx, and no post or request that had been accepted was lost.
- 2,000 practices at the turn of a month, with eight kills while their plans were made. All got one.
- 492 clients who used every quota of posts and replies for 29 days, with a kill just after a deletion.
  A plan took 2.6 s, and a restart 6 s.
- Data files that were cut short, changed, missing or behind a link, and two servers on one folder. It
  refused to start or had every post, and logged the torn last line that it dropped after a kill.
- Repeated invitations and joins, and README.md's example as it's written.
