# Notes

## Rules that must always hold
1. I never lose points on a comparison that the teachers didn't clearly agree about.
2. No applicant's answers change the key, mine included.
3. A situation on which the teachers' clear preferences go in a circle counts for nobody.
4. The same rankings earn the same points and score, and the same whole-number score gets the same band, whichever exam or round of a series I sit.
5. The service never alters the rankings that I handed in, and never shows them, even to my own token.
6. There is no key until a first exam's closing makes it. A closing scores everyone who handed in to that exam or round, all at once, or else is refused and changes nothing.
7. Nothing about an exam or a round changes after its closing, and nothing done in a round changes another's key, scores or report.
8. A situation that's left out neither earns nor costs me a point, there or on any other situation.
9. No new exam or round asks me to choose between two responses that read the same.
10. Nobody is newly invited under a name that reads the same as one that's already in that exam, or that has sat in its series. So no round gives me a second sitting, unless an older build had already invited me to it.
11. Every exam that an older build saved gives the same key, scores and report as it would have, even if it would now be refused.
12. A request from the office with a query parameter that would be ignored is refused, and changes nothing.
13. No token of a closed exam or round shows me a situation.

## Other rules
### Exams and texts
- An exam can't be edited, reopened or deleted. A rewritten question goes in a new exam.
- Since İ is an i, a dot above (U+0307) on any form of i is ignored, even with an accent below it. Every other accent counts, and so does a dot on another letter or on top of an accent.
- Bands' names ignore case and surrounding spaces, but not inner spaces or invisible characters, and ı and İ are letters of their own there. The same goes for the topics of an exam that was saved before topics were matched by how they read, and of its rounds.
- An old exam whose texts would now be refused gets no new rounds, even if only its title is at fault, but those that it already has go on. Its participants' names aren't among its texts.

### People
- The office may withdraw someone until closing, even if they've handed in. Inviting them again is how a lost token or a wrong role is put right, and it lets them answer afresh.
- A name is free again once everyone in the exam whose name reads like it is withdrawn.
- Someone who was invited but handed nothing in neither votes nor gets a score of zero.
- A series' 20,000 invitations include the first exam's applicants, and each invitation that was missed, but none that was withdrawn.

### Results and lists
- A situation that is both circular and divided is reported as circular.
- A topic's score, and its average, are rounded down too. Topics have no bands.
- Exams are listed in the order in which they were created, and participants and scores in the order of invitation.
- A page has 50 rows unless `limit` says otherwise, and a `from` that's damaged gives the first page.
- A place is as of the page that shows it, so a round that closes between two pages can change the later page's places. Its applicants who belong before that page are seen only by starting again.
- `?band=` with nothing after it is an unknown band. Only a plain space (U+0020) at an end of it is refused, and other white space there is ignored. A band that was saved with spaces around its name is asked for without them.

### Refusals and their order
- A query parameter that a route doesn't take is the 400's `field`, even if it has no value. A participant's token gets its 403 first. A bare `?` or `&` isn't a parameter.
- A closing's body of the wrong form gets 400 before any 404 or 409. That includes one of only white space, a `leave_out` of null, and a number that's too large for 64 bits. The list's numbers are looked at after `closed`, and before `too_few_teachers` or `key_is_fixed`.
- An invitation to a closed round gets `closed`, even a teacher's, and a blank name gets 400 before any 409. A name that's taken gets `already_invited` even if the exam or the series is full, and any other then gets 409 `conflict`.
- While the first exam is open, the shortlist gets `not_closed` whatever the band.

### The seal
- Teachers and applicants are never shown a key or a score. Their tokens don't expire.
- The office sees the key and the scores, but never a count of votes.
- The key of a small panel may still tell how someone ranked: with three teachers at 75%, each clear comparison is all of theirs. So may an applicant's points on a small topic, as when they earn all of them or none. Leaving situations out makes topics smaller.
- The office is one district's staff, who all see every exam. It's trusted not to answer in someone else's name, and not to make up teachers. By withdrawing all teachers but one and making up two more, it could read that teacher's whole sheet from the key.
