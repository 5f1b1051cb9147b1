# Notes

## Open questions
The spec doesn't settle these. Each has the answer that the program gives today.
- **Who leaves when two people in one circle are to be kept apart?** The one who asked, at once, so
  that nobody can push another person out of a circle that goes on. The trainer can then rearrange
  them.
- **What happens to a circle that someone's leaving makes too small?** It closes, and the rest are
  listed as unplaced, since the spec allows no circle outside the limits. So any member of a circle of
  the smallest size can close it, by a request to be kept apart that they withdraw at once. Its posts
  are then lost to all of them, even if they're put together again. Plans often form such circles.
- **Should an overlooked client be moved out of a lively circle of the smallest size?** It happens
  only by a swap with someone else who needs a move, so they may stay overlooked month after month.
- **Should someone who never posts lead the feed?** They do, with nothing to answer, and ahead of
  those whose posts are waiting, since they've gone longest without a reply.
- **May the trainer read the posts?** No, because the circles are private. The trainer sees counts.
- **May someone still read a circle that they've left?** No, not even their own posts. If they come
  back, they read only what's written from then on. So a merger keeps only the host circle's posts.
- **Who learns of a request to be kept apart?** The trainer, but not the other person. If the two
  were circle mates, though, the other sees the asker leave at once, and may guess why. It ends if
  either account is deleted, so someone who is invited back under a new account has to be named again.
- **May clients see who else their trainer has?** Active clients see each other's names, since they
  need them to name a friend, or someone to be kept apart from, before they're placed.
- **Who may become a trainer?** Anyone who can reach the server. Posts never expire, so a stranger
  with 500 clients of their own can add about 0.5 GB a day. Once memory is full, everyone's posts are
  refused with 507, and so are most requests to be kept apart.
- **What if someone forgets their password?** There's no way to reset or change one. A client has to be
  deleted and invited again, which erases their posts, and ends others' requests to be kept apart from
  them without telling anyone.
- **What if the server's clock has been far ahead?** No monthly plan is made until the date that was
  set then, though `POST /plans` still works.

## What must always hold
1. Every active client is in one circle within the size limits, or is listed as unplaced.
2. I never share a circle with someone I asked to be kept apart from. Only I can withdraw that,
   and no other client is told that I asked.
3. Nobody reads what I wrote to my circle unless they were in it when I wrote it.
4. Nobody is put into a circle unless the trainer approves.
5. A plan makes only a few changes, and never parts circle mates who really answer each other.
6. My feed starts with the circle mate who has gone longest without a reply.
7. One trainer's clients, circles and plans are out of reach of every other trainer and their clients.

## Other rules
Measuring
- Only posts of the past 30 days count. One is answered once someone other than its author replies,
  and is unanswered if nobody has after two days.
- A client's and a circle's counts cover only what members wrote since they joined that circle. Who
  answers whom is counted across circles, and only among active clients. A post stays answered
  when the one who answered it becomes inactive.
- Two people really answer each other (a *bond*) if each has answered two of the other's posts.
- A client is *overlooked* if two or more of their posts are unanswered, and fewer are answered.
- A circle is *new* until half of its members have been in it for 14 days. Then it's *quiet* if it has
  fewer answered posts than members, or more unanswered than answered, and otherwise *lively*.

Plans
- One is made on the first of each month in UTC, or when the server is next up. Any new plan replaces
  the last one, decided or not.
- It tries to place all of the unplaced, and has up to three changes that take people out of
  circles. It moves nobody twice, and nobody who joined their circle in the past 14 days.
- It takes someone out of a circle only if they're overlooked, if the circle is quiet, or to make up
  the numbers of a new circle for people who would otherwise stay unplaced.
- It never moves anyone into a quiet circle from one that isn't quiet.
- In choosing a circle, a bond counts for most, then a mutual friend, then shared times, a lively
  circle and earlier replies, and then shared goals.
- It tries to seat the unplaced with their bonds, and then with their mutual friends, but a seat for
  one more person comes before either.
- A plan is approved whole. It's stale once anyone's seat has changed, or if it would now break a
  rule or part a bond.
- The trainer's own moves obey the size limits and requests to be kept apart, but may part a bond.
  New limits are refused while a circle is outside them.

Posts and feeds
- A post can't be edited, or deleted except with its author's account. It takes no replies once its
  author has left the circle.
- A client's wait runs from the last reply that someone else gave them in any circle, or else from
  signing up. The feed is worked out afresh for each request, and doesn't show the waits.
- The feed has each member's posts of the past 24 hours, or else their last one.

Accounts
- A name is both the login and what others see, and is unique on the server.
- An invitation works once, for seven days.
- Only the trainer makes a client inactive or active. An inactive client reads no posts,
  but can still manage their own profile and lists. They come back as unplaced.
- Deleting a client unseats them at once. Their posts, the replies to those and their own replies
  are erased moments later. A trainer can delete their own account once they have no clients.

Quotas
- A trainer has up to 500 clients and 500 open invitations.
- A client names up to 50 friends and 50 people to be kept apart from, and in any 24 hours writes up
  to 20 posts and 100 replies, of up to 2,000 characters each.
