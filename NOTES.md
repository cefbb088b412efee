# Notes

## Open questions
SPEC.md is a short brief. These are the answers that the program gives until the owner says otherwise.

- **How many teachers make a preference "clear"?** At least 75% of those who handed in. The office may choose 60% to 100% when it creates an exam, and can't change it afterward.
- **When are the teachers "divided" on a situation?** When fewer than half of its pairs of responses have a clear order. A situation with half or more is kept, and only its clear pairs count.
- **Which preferences can make a circle?** Only clear ones. If three teachers rank abcde, bcade and cabde, two of the three prefer a to b, b to c and c to a. At 75% none of those is clear, so the situation is kept for its other seven pairs. The alternative is to drop it for a circle of bare majorities too.
- **May a situation have the same response twice?** Yes, nothing compares their texts. If the teachers leave the two in the order given, an applicant who swaps them loses a point. The alternative is to refuse such an exam.
- **How few teachers can make a key?** Three. With fewer, closing is refused and the exam stays open.
- **Are bands fixed marks, or shares of the applicants?** Fixed marks, set when the exam is created, so one applicant's band never depends on another's answers.
- **Does the seal end at closing?** No. The office sees the key and the scores, but never a ranking or a count of votes. The key still tells what most of the panel said, and with three teachers at 75% that is all of them. Likewise, an applicant's points on a topic can tell how they ranked, as when they earn all of them or none. A larger smallest panel, and no results for a topic with few points, would hide more.
- **May the office withdraw someone who has handed in?** Yes, until closing, and their rankings are discarded unread. Inviting them again is how a lost token or a wrong role is put right, and it lets them answer afresh.
- **Must the seal hold against an office that cheats?** It doesn't. The office can withdraw every teacher but one, answer as two made-up teachers, and close. The key then gives away that teacher's whole sheet. Stopping this would take someone other than the office to approve the panel.
- **Who is the office?** One district's staff, who all see every exam. They hand out the tokens, so they are trusted not to answer in someone else's name.

## Rules that must always hold
1. I never lose points on a comparison that the teachers didn't clearly agree about.
2. No applicant's answers change the key, mine included.
3. A situation on which the teachers' clear preferences go in a circle counts for nobody.
4. If you and I have the same whole-number score, we are in the same band.
5. The service never shows or alters the rankings that I handed in.
6. There is no key until closing. Closing makes the key and scores everyone who handed in, all at once, and nothing about the exam changes afterward.

## Other rules
- If the teachers clearly prefer a to b and b to c, a against c still counts only if they clearly agree on that pair too.
- A situation that is both circular and divided is reported as circular.
- Someone who was invited but handed nothing in neither votes nor gets a score of zero.
- Rankings have no ties and no skipped situations, and can't be read back, even with the token that sent them.
- A name can be invited to an exam only once, whatever the role. Two people with one name need something to tell them apart, such as an email address.
- Names, topics and bands' names ignore case and surrounding spaces. A topic is shown as it was first spelled.
- A topic's score, and its average, are rounded down too. Topics have no bands.
- Teachers and applicants are never shown a key or a score. Their tokens don't expire, and still show the paper after closing.
- An exam can't be edited, reopened or deleted. A rewritten question goes in a new exam.
- Lists are in the order in which exams were created, or people were invited.
