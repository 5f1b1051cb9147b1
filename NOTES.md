# Notes

## What must always hold
1. Every active client is in one circle within the size limits, or is listed as unplaced.
2. I never share a circle with someone I asked to be kept apart from, even if they come back under the
   same name. Only I can withdraw that, and no other client is told that I asked.
3. Nobody reads a post or a reply of mine unless they were in my circle when I wrote it.
4. Nobody is put into a circle unless the trainer approves.
5. A plan makes only a few changes, and never parts circle mates who really answer each other.
6. If a circle mate has a post waiting for me, my feed starts with whichever such mate has gone longest
   without a reply, and shows me a waiting post.
7. Neither my feed's posts nor its `waiting` marks tell of a post that I may not read.
8. One trainer's clients, circles and plans are out of reach of every other trainer and their clients.
9. However the circles change, I can read every post of mine, and every reply to it, except from
   someone I've asked to be kept apart from or whose account is deleted.
10. My circle mates and I can read and answer each other's posts from any time when we shared a circle,
    except those lost before the upgrade that added the journal.
11. When I come back from a break, I'm never put anywhere but my old circle, and never among strangers
    only, and nobody else's seat changes.
12. I can ask to be kept apart from any other client of my trainer, whichever of us is on a break.
13. While memory has room, my practice gets a plan every month.
14. While the reserve lasts, a full memory never stops me from deleting my account, or from asking to be
    kept apart within my quota, even if that closes a circle.

## Other rules
Circles
- When two people in one circle are to be kept apart, the one who asked leaves at once.
- A circle that someone's leaving makes too small closes, and the rest are listed as unplaced.
- The trainer sees counts, and never the posts.
- The trainer's own moves obey the size limits and requests to be kept apart, but may part a bond.
  New limits are refused while a circle is outside them.

Breaks
- Only the trainer makes a client inactive or active. An inactive client writes no posts or replies, but
  manages their own profile and lists. They read their own posts and the replies to those. Any other
  post gets 403 `inactive`, whether or not it exists.
- A client's *old circle* is the one that they were in when their break began. It goes by its number,
  and is still theirs while it has someone who was in it with them at that moment, even one who has
  been away in between. A new account under an old mate's name is a stranger.
- Making them active is the trainer's approval to put them back in it. That counts as joining, so they
  don't read what was written while they were away.
- They come back as unplaced if they have no old circle, if it's full by the present limits, or if a
  request to be kept apart, made by either side, stands between them and someone in it. No client is
  told which. No seat is held for them, and they aren't put back later.

Who reads what
- A post or a reply is written to its writer's circle of that moment. A client *was there* for it if
  they were in that circle then.
- An active client reads a post that they were there for if they wrote it, if they haven't left that
  circle since, or if its author is their circle mate now. Any other post gets 404.
- On a post that they read, a client sees just the replies that they were there for, and `reply_count`
  counts just those.

Requests to be kept apart
- While a request stands, the asker is shown none of the other person's posts or replies, and
  `reply_count` leaves those out. It hides nothing from anyone else.
- If the two were circle mates, the other sees the asker leave, and may guess why.
- When the other person's account is deleted, their name is kept for the request, and the asker can
  withdraw it by the old id. When anyone joins that trainer under that name, compared as logging in
  compares names, it becomes an ordinary request about them. Someone who returns under another name
  isn't recognized. An asker who is deleted and invited back has to make their requests again.

Measuring
- Only posts of the past 30 days count. One is answered once someone other than its author replies,
  whoever is shown that reply, and is unanswered if nobody has after two days.
- What's written while the clock is ahead stays recent until that date has come and gone. Meanwhile it
  counts here and toward the day's quotas, and a post can go on waiting in feeds.
- A client's and a circle's counts cover only what members wrote since they joined that circle. Who
  answers whom is counted across circles, and only among active clients. A post stays answered
  when the one who answered it becomes inactive.
- Two people really answer each other (a *bond*) if each has answered two of the other's posts.
- A client is *overlooked* if two or more of their posts are unanswered, and fewer are answered.
- A circle is *new* until half of its members have been in it for 14 days. Then it's *quiet* if it has
  fewer answered posts than members, or more unanswered than answered, and otherwise *lively*.

Plans
- One is made on the first of each month in UTC, or when the server is next up and has room, and just
  one however many months have passed. Any new plan replaces the last one, decided or not. If the clock
  has been far ahead, no monthly plan is made until the date that was set then, though `POST /plans`
  still works.
- It tries to place all of the unplaced, and has up to three changes that take people out of
  circles. It moves nobody twice, and nobody who joined their circle in the past 14 days.
- It takes someone out of a circle only if they're overlooked, if the circle is quiet, or to make up
  the numbers of a new circle for people who would otherwise stay unplaced.
- An overlooked client leaves a lively circle of the smallest size only when a newcomer takes her
  place, or by a swap with someone else who needs a move.
- A seat that a plan frees by moving someone may only be filled by the next plan, so a client can be
  left unplaced beside it until then.
- It never moves anyone into a quiet circle from one that isn't quiet.
- In choosing a circle, a bond counts for most, then a mutual friend, then shared times, a lively
  circle and earlier replies, and then shared goals.
- Seating as many of the unplaced as it can comes first, then keeping them with their bonds, and then
  with their mutual friends. A search that has done a few seconds' work settles for the bonds and
  friendships that it has found. That takes hundreds of unplaced, and costs none of the seats that
  README.md promises.
- When it sends someone to the circle of their mutual friend or bond, that person stays there, even if
  the circle is quiet or they're overlooked. They're taken out only to make up the numbers of a new
  circle, when the plan finds no other way to seat as many.
- A plan is approved whole. It's stale once anyone's seat has changed, or if it would now break a
  rule or part a bond.

Posts and feeds
- A post can't be edited, or deleted except with its author's account.
- A client replies to a post that they read if it's their own, or its author is their circle mate now.
  Otherwise they get 409 `author_left`, or 409 `unplaced` for their own post if they have no circle.
- A client's wait runs from the last reply that someone else gave them in any circle, or else from
  signing up. The feed is worked out afresh for each request, and doesn't show the waits.
- A post is *waiting*, for a reader, if it's under seven days old, the reader may reply to it, and
  nobody but its author has replied. Having used up the day's replies doesn't change that.
- Of each member's posts that the reader reads, from any circle, the feed has those of the past 24
  hours, or else the last one. If none of those is waiting but an earlier one is, the newest such post
  is added at the end.

Accounts
- A name is both the login and what others see, and is unique on the server.
- On a server with a `TRAINER_KEY`, a trainer's sign-up without that key gets 403 `bad_key`, whatever
  else is wrong with it.
- A password can't be changed or reset, since a trainer who could reset one could read that client's
  circle. A client who forgets theirs has to be deleted and invited again.
- An invitation works once, for seven days.
- Deleting a client unseats them at once. Their posts, the replies to those and their own replies
  are erased moments later, but their id gets 404 at once, except to withdraw a request about them.
  A trainer can delete their own account once they have no clients.
- Erased words may stay in the data folder for up to a day while the server runs, and for as long as
  it's down. They stay in backups, and in disk blocks that haven't been reused, for as long as those do.

Quotas
- A trainer has up to 500 clients and 500 open invitations.
- A client names up to 50 friends, and 50 people to be kept apart from, counting deleted accounts.
- In any 24 hours a client writes up to 20 posts and 100 replies, of up to 2,000 characters each.
