# Notes

## What must always hold
1. Every active client is in one circle within the size limits, or is listed as unplaced.
2. I never share a circle with someone I asked to be kept apart from, even if they come back under the
   same name. Only I can withdraw that, and no other client is told that I asked.
3. Nobody reads a post or a reply of mine unless they were in my circle when I wrote it.
4. Nobody is put into a circle unless the trainer approves.
5. A plan makes only a few changes, and never parts circle mates who really answer each other.
6. If a circle mate has a post waiting for me, my feed starts with whichever such mate has gone longest
   without a reply, and shows me a waiting post.
7. Neither my feed's posts nor its `waiting` marks tell of a post that I may not read.
8. One trainer's clients, circles and plans are out of reach of every other trainer and their clients.
9. However the circles change, I can read every post of mine, and every reply to it, except from
   someone I've asked to be kept apart from or whose account is deleted.
10. My circle mates and I can read and answer each other's posts from any time when we shared a circle,
    except those lost before the upgrade that added the journal.
11. When I come back from a break, I'm never put anywhere but my old circle, and never among strangers
    only.
12. My coming back changes nobody else's seat.
13. I can ask to be kept apart from any other client of my trainer, whichever of us is on a break.
14. While memory has room, my practice gets a plan every month.
15. While the reserve lasts, a full memory never stops me from asking to be kept apart, or from deleting
    my account. An overloaded server may answer 503, and then I send it again.

## Other rules
Circles
- When two people in one circle are to be kept apart, the one who asked leaves at once.
- A circle that someone's leaving makes too small closes, and the rest are listed as unplaced.
- The trainer sees counts, and never the posts.
- Every client sees the names of all of their trainer's other clients, with no sign of who is on a
  break. A deleted account is never listed.

Breaks
- A client's *old circle* is the one that they were in when the trainer last made them inactive. It goes
  by its number, and is still theirs while it has someone who was in it with them at that moment, even
  one who has been away in between. A new account under an old mate's name is a stranger.
- Making them active puts them back in it, and is the trainer's approval. It counts as joining, so they
  don't read what was written while they were away.
- They come back as unplaced if they have no old circle, if it's full by the present limits, or if a
  request to be kept apart, made by either side, stands between them and someone in it. Nobody is moved
  to make way, no seat is held for them, and they aren't put back later.
- No client is told why someone came back as unplaced. One who knows that the old circle had room may
  guess that there's a request.
- Making an inactive client inactive changes nothing, and nor does making an active one active.
- Someone whose break began before the upgrade that added this has no old circle.

Who reads what
- A post or a reply is written to its writer's circle of that moment. A client *was there* for it if
  they were in that circle then.
- An active client reads a post that they were there for if they wrote it, if they haven't left that
  circle since, or if its author is their circle mate now. Any other post gets 404.
- On a post that they read, a client sees just the replies that they were there for, and `reply_count`
  counts just those.
- A client's journal has all of their own posts. An inactive client reads it, those posts and their
  replies. Any other post gets 403 `inactive`, whether or not it exists.

Requests to be kept apart
- While a request stands, the asker is shown none of the other person's posts or replies, and
  `reply_count` leaves those out. Nothing is hidden from anyone else.
- The trainer learns of a request, but the other person doesn't. If the two were circle mates, the
  other sees the asker leave, and may guess why.
- The server's log shows, by their ids, who asked to be kept apart from whom. Keep it as private as
  the data.
- A request that's kept under a deleted account's name counts toward the asker's 50. It ends with the
  asker's own account, so someone who is invited back has to make their requests again.

Measuring
- Only posts of the past 30 days count. One is answered once someone other than its author replies,
  and is unanswered if nobody has after two days.
- What's written while the clock is ahead stays recent until that date has come and gone. Meanwhile it
  counts here and toward the day's quotas, and a post can go on waiting in feeds.
- A client's and a circle's counts cover only what members wrote since they joined that circle. Who
  answers whom is counted across circles, and only among active clients. A post stays answered
  when the one who answered it becomes inactive.
- A reply is an answer even if some reader isn't shown it. One to a post from an earlier circle counts
  toward bonds and ends a wait like any other.
- Two people really answer each other (a *bond*) if each has answered two of the other's posts.
- A client is *overlooked* if two or more of their posts are unanswered, and fewer are answered.
- A circle is *new* until half of its members have been in it for 14 days. Then it's *quiet* if it has
  fewer answered posts than members, or more unanswered than answered, and otherwise *lively*.

Plans
- One is made on the first of each month in UTC, or when the server is next up. Any new plan replaces
  the last one, decided or not. If the clock has been far ahead, no monthly plan is made until the
  date that was set then, though `POST /plans` still works.
- Making a plan takes room, about 10 MB for 500 clients with 50 friends each. If memory is too full to
  make it or to save it, `POST /plans` gets 507 and the last plan stands. The monthly plan then waits,
  and the trainer isn't told. It's tried at least every ten minutes until there's room, and one plan is
  made, however many months have passed.
- It tries to place all of the unplaced, and has up to three changes that take people out of
  circles. It moves nobody twice, and nobody who joined their circle in the past 14 days.
- It takes someone out of a circle only if they're overlooked, if the circle is quiet, or to make up
  the numbers of a new circle for people who would otherwise stay unplaced.
- An overlooked client leaves a lively circle of the smallest size only when a newcomer takes her
  place, or by a swap with someone else who needs a move.
- A seat that a plan frees by moving someone may only be filled by the next plan, so a client can be
  left unplaced beside it until then.
- It never moves anyone into a quiet circle from one that isn't quiet.
- In choosing a circle, a bond counts for most, then a mutual friend, then shared times, a lively
  circle and earlier replies, and then shared goals.
- It seats at least as many of the unplaced as any arrangement that moves nobody else, whenever there
  are at most ten of them, or no request to be kept apart involves any of them. Keeping them with
  their bonds comes next, and then with their mutual friends.
- A search that has done a few seconds' work settles for the bonds and friendships that it has found.
  That takes hundreds of unplaced, and costs none of the seats promised above.
- When it sends someone to the circle of their mutual friend or bond, that person stays there, even if
  the circle is quiet or they're overlooked. They're taken out only to make up the numbers of a new
  circle, when the plan finds no other way to seat as many.
- A plan is approved whole. It's stale once anyone's seat has changed, or if it would now break a
  rule or part a bond.
- The trainer's own moves obey the size limits and requests to be kept apart, but may part a bond.
  New limits are refused while a circle is outside them.

Posts and feeds
- A post can't be edited, or deleted except with its author's account.
- A client replies to a post that they read if it's their own, or its author is their circle mate now.
  Otherwise they get 409 `author_left`, or 409 `unplaced` for their own post if they have no circle.
- A client's wait runs from the last reply that someone else gave them in any circle, or else from
  signing up. The feed is worked out afresh for each request, and doesn't show the waits.
- A post is *waiting*, for a reader, if it's under seven days old, the reader may reply to it, and
  nobody but its author has replied. Having used up the day's replies doesn't change that.
- Circle mates with a waiting post come first, and then the others. In each group the longest wait
  comes first.
- Of each member's posts that the reader reads, from any circle, the feed has those of the past 24
  hours, or else the last one. If none of those is waiting but an earlier one is, the newest such post
  is added at the end.

Accounts
- A name is both the login and what others see, and is unique on the server.
- Anyone may become a trainer, unless the server has a `TRAINER_KEY`. Then a sign-up without that key
  gets 403 `bad_key`, whatever else is wrong with it.
- A password can't be changed or reset, since a trainer who could reset one could read that client's
  circle. A client who forgets theirs has to be deleted and invited again.
- An invitation works once, for seven days.
- Only the trainer makes a client inactive or active. An inactive client writes no posts or replies,
  but can still manage their own profile and lists.
- Deleting a client unseats them at once. Their posts, the replies to those and their own replies
  are erased moments later, but their id gets 404 at once, except to withdraw a request about them.
  A trainer can delete their own account once they have no clients.
- Erased words may stay in the data folder for up to a day while the server runs, and for as long as
  it's down. They stay in backups, and in disk blocks that haven't been reused, for as long as those do.

Quotas
- A trainer has up to 500 clients and 500 open invitations.
- A client names up to 50 friends and 50 people to be kept apart from, and in any 24 hours writes up
  to 20 posts and 100 replies, of up to 2,000 characters each.
- Posts never expire. Once memory is full, they're refused with 507, but a request to be kept apart
  within the quota is still accepted, even if it closes a circle, and so is deleting an account.
- Those two wait their turn, and get 507 only when there has been no room for about 15 seconds. One that
  had to wait for room doesn't record its `idempotency-key`, so a repeat of it is carried out afresh.
