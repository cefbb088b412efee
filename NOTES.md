# Notes

## Rules that must always hold
1. I never lose points on a comparison that the teachers didn't clearly agree about.
2. No applicant's answers change the key, mine included.
3. A situation on which the teachers' clear preferences go in a circle counts for nobody.
4. If you and I have the same whole-number score, we are in the same band.
5. The service never shows or alters the rankings that I handed in.
6. There is no key until a first exam's closing makes it. Closing an exam or a round scores everyone who handed in to it, all at once, and nothing about it changes afterward.
7. No new exam or round asks me to choose between two responses that read the same.
8. Nobody is newly invited to an exam under a name that reads the same as one that's already in it.
9. Every exam that an older build saved gives the same key, scores and report as it would have, even if it would now be refused.
10. The same rankings earn the same points, score and band, whichever round of a series I sit.
11. No round gives me a second sitting in its series under a name that reads the same, unless an older build had already invited me to it.
12. Nothing done in a round changes another exam's or round's key, scores or report.
13. A situation that's left out neither earns nor costs me a point.
14. Leaving one situation out doesn't change my points on any other.
15. A closing that's refused changes nothing.
16. A request from the office with a query parameter that would be ignored is refused, and changes nothing.
17. No token of a closed exam or round shows me a situation.

## Other rules
- A preference is clear if at least 75% of the teachers who handed in share it. The office may choose 60% to 100% when it creates an exam.
- The teachers are divided on a situation if fewer than half of its pairs of responses have a clear order. One with half or more is kept, unless the office leaves it out, and only its clear pairs count.
- Only clear preferences make a circle. If three teachers rank abcde, bcade and cabde, two of the three prefer a to b, b to c and c to a. At 75% none of those is clear, so the situation is kept for its other seven pairs.
- If the teachers clearly prefer a to b and b to c, a against c still counts only if they clearly agree on that pair too.
- A situation that is both circular and divided is reported as circular.
- With fewer than three teachers' sheets, closing a first exam is refused and it stays open. A round needs nobody.
- A closing's body of the wrong form gets 400 before any 404 or 409. That includes one of only white space, a `leave_out` of null, and a number that's too large for 64 bits. The list's numbers are looked at after `closed`, and before `too_few_teachers` or `key_is_fixed`.
- A query parameter that a route doesn't take is the 400's `field`, even if it has no value. A participant's token gets its 403 first. A bare `?` or `&` isn't a parameter, and a `from` that's damaged gives the first page.
- A round's closing may list situations that its first exam already dropped, for any reason, since that changes nothing.
- Bands are fixed marks, set when the exam is created, so one applicant's band never depends on another's answers.
- The office may withdraw someone until closing, even if they've handed in. Inviting them again is how a lost token or a wrong role is put right, and it lets them answer afresh.
- Someone who was invited but handed nothing in neither votes nor gets a score of zero.
- Rankings have no ties and no skipped situations, and can't be read back, even with the token that sent them.
- Two people with one name need something to tell them apart, such as an email address. A name is free again once everyone in the exam whose name reads like it is withdrawn. In a series, it's also free of an applicant who missed an exam or round that has closed.
- Since İ is an i, a dot above (U+0307) on any form of i is ignored, even with an accent below it. Every other accent counts, and so does a dot on another letter or on top of an accent.
- Bands' names ignore case and surrounding spaces, but not inner spaces or invisible characters, and ı and İ are letters of their own there. The same goes for the topics of an exam that was saved before topics were matched by how they read, and of its rounds.
- A topic's score, and its average, are rounded down too. Topics have no bands.
- Teachers and applicants are never shown a key or a score. Their tokens don't expire, and after closing still show whether they handed in.
- An exam can't be edited, reopened or deleted. A rewritten question goes in a new exam.
- Lists are in the order in which exams were created, or people were invited. The shortlist goes by score first.
- An old exam with an invisible title can't have rounds, though they'd have titles of their own. Its participants' names aren't among its texts, so they never stop a round.
- An old exam with responses such as `Yılmaz` and `YILMAZ` in one situation gets no new rounds, by rule 7. Those that it already has go on.
- An invitation to a closed round gets `closed`, even a teacher's, and a blank name gets 400 before any 409. A name that's taken gets `already_invited` even if the round or the series is full.
- A series' 20,000 invitations include the first exam's applicants, and each invitation that was missed, but none that was withdrawn.
- `?band=` with nothing after it is an unknown band. While the first exam is open, the shortlist gets `not_closed` whatever the band.
- An exam may have both the bands `A+B` and `A B`. `?band=A+B` then gives `A B`, and `?band=A%2BB` gives the other.
- Only a plain space (U+0020) at an end of `?band=` is refused. Other white space there is ignored. A band that was saved with spaces around its name is asked for without them.
- A place is as of the page that shows it, so a round that closes between two pages can change the later page's places. Its applicants who belong before that page are seen only by starting again.
- The seal doesn't end at closing. The office sees the key and the scores, but never a ranking or a count of votes.
- The key of a small panel may still tell how someone ranked: with three teachers at 75%, each clear comparison is all of theirs. So may an applicant's points on a small topic, as when they earn all of them or none. Leaving situations out makes topics smaller.
- The office is one district's staff, who all see every exam. It's trusted not to answer in someone else's name, and not to make up teachers. By withdrawing all teachers but one and making up two more, it could read that teacher's whole sheet from the key.
