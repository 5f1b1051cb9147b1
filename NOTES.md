# Notes

## Open questions
The spec doesn't settle these. Each has the answer that the program gives today.
- **Who leaves when two people in one circle are to be kept apart?** The one who asked, at once, so
  that nobody can push another person out. The trainer can then rearrange them.
- **What happens to a circle that someone's leaving makes too small?** It closes, and the rest are
  listed as unplaced, since the spec allows no circle outside the limits.
- **May the trainer read the posts?** No, because the circles are private. The trainer sees counts.
- **May someone still read a circle that they've left?** No, not even their own posts. If they come
  back, they read only what's written from then on.

## What must always hold
1. Every active client is in one circle within the size limits, or is listed as unplaced.
2. I never share a circle with someone I asked to be kept apart from.
3. Nobody reads what I wrote to my circle unless they were in it when I wrote it.
4. Nobody is put into a circle unless the trainer approves.
5. A plan makes only a few changes, and never parts circle mates who really answer each other.
6. My feed starts with the circle mate who has gone longest without a reply.
7. One trainer's clients, circles and plans are out of reach of every other trainer and their clients.
