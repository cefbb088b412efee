# Classroom Judgment Test

An HTTP service that builds a hiring test's answer key from experienced teachers' sealed rankings, and scores substitute applicants against it in the same closing.

The hiring office writes an exam and invites teachers and applicants. Each of them ranks the responses to every situation, once. When the office closes the exam:

1. A comparison of two responses is **clear** if at least `agreement_percent` of the teachers who handed in made it the same way.
2. A situation is dropped as **circular** if its clear comparisons go in a circle, or as **divided** if fewer than half of its pairs are clear. The office may have others **left out** too. Those are the questions that need rewriting.
3. An applicant earns a point for each remaining clear comparison that they made the same way. The **score** is their percentage of those points, rounded down, and their **band** is the highest whose `min_score` it reaches. With no points to earn, both are null.

Later applicants sit **rounds** of a closed exam, which are scored by its key. One **shortlist** ranks them all.

## Running it

    stet build
    OFFICE_TOKENS=pat:[REDACTED] tmp/main

`OFFICE_TOKENS` has a `name:token` pair for each member of the office, with commas between them. `HOST` (127.0.0.1), `PORT` (8080) and `DATA` (the folder `data`) are optional, and `HOSTS` lists the names that a deployed server answers to. The files in `DATA` aren't encrypted, so whoever can read them can read the rankings.

In another shell, this takes one exam from start to finish, and then a round of it:

```sh
office() { path=$1; shift; curl -s "127.0.0.1:8080$path" -H 'Authorization: Bearer [REDACTED]' "$@"; echo; }
field() { sed -E "s/.*\"$1\":\"([^\"]*)\".*/\1/"; }

exam=$(office /exams --json '{"title": "Spring hiring", "situations": [{"topic": "Safety",
  "prompt": "The fire alarm rings during a quiz.",
  "responses": ["Lead the class out", "Phone the office", "Finish the quiz"]}]}' | field id)

sit() {
  token=$(office "/exams/$exam/participants" --json "{\"name\": \"$1\", \"role\": \"$2\"}" | field token)
  curl -s 127.0.0.1:8080/answers -H "Authorization: Bearer $token" --json "{\"rankings\": [$3]}"
}

sit Ann teacher '["a", "b", "c"]'
sit Bo teacher '["a", "b", "c"]'
sit Cy teacher '["a", "c", "b"]'
sit Dee applicant '["a", "c", "b"]'  # 100, since the teachers aren't clear on b and c
sit Eli applicant '["b", "a", "c"]'  # 50

office "/exams/$exam/close" -X POST
office "/exams/$exam/scores"
office "/exams/$exam/report"

exam=$(office "/exams/$exam/rounds" --json '{"title": "Autumn"}' | field id)
sit Fay applicant '["a", "b", "c"]'  # 100
office "/exams/$exam/close" -X POST
office "/exams/$exam/shortlist?band=good"  # Dee and Fay, both in place 1
```

## Routes

Every route but `GET /healthz` takes a bearer token. An error is `{"error": code, "message": …}`, with a `field` if one is at fault. Lists take `?limit=` (up to 200) and `?from=`, which is the previous page's `next`. On the office's routes, a query parameter that the route doesn't take gets 400 and changes nothing. That comes after signing in, and before any 404 or 409.

| The office's | |
|-|-|
| `POST /exams` | Creates an exam from `title`, `situations` and, optionally, `agreement_percent` and `bands` |
| `GET /exams`, `GET /exams/:exam` | Lists exams and rounds, or shows one with how many people have handed in. `round_of` is a round's first exam, or null |
| `POST /exams/:exam/rounds` | Starts a round, from a `title` alone |
| `POST /exams/:exam/participants` | Invites a `name` in the `role` of `teacher` or `applicant`. The reply has their `token`, which is shown only this once |
| `GET /exams/:exam/participants` | Lists who is invited, and whether they've handed in |
| `DELETE /exams/:exam/participants/:id` | Withdraws an invitation, and discards its rankings unread |
| `POST /exams/:exam/close` | Makes the key and the scores, for good. At least 3 teachers must have handed in, unless it's a round. An optional `leave_out` drops spoiled situations |
| `GET /exams/:exam/report` | How many applicants are in each band, each topic's average, and `needs_rewriting` |
| `GET /exams/:exam/scores` | Each applicant's score, band and results by topic |
| `GET /exams/:exam/key` | Each situation's `verdict`, `agreed` comparisons and `undecided` pairs |
| `GET /exams/:exam/shortlist` | Everyone with a score in the series, highest first. `?band=` keeps that band and those above it |

| A teacher's or an applicant's | |
|-|-|
| `GET /paper` | The situations, with their responses lettered from `a`. Once the exam or round is closed, `situations` is empty, and the rest of the reply stays |
| `POST /answers` | Seals `rankings`: for each situation in order, all of its letters, best first. A second sheet gets 409 `already_handed_in`, or `already_done` if it repeats the first's `idempotency-key` header, whatever its rankings |

An exam has 1 to 100 situations, each with a `topic`, a `prompt` of up to 4,000 bytes and 2 to 8 `responses` of up to 1,000. Titles, topics and names have up to 200 bytes. It takes 200 teachers and 5,000 applicants. `agreement_percent` is 60 to 100, and 75 by default. `bands` go from highest to lowest and end at 0, as in `[{"name": "pass", "min_score": 70}, {"name": "fail", "min_score": 0}]`. The default is strong from 85, good from 70, borderline from 55, and low.

Two texts **read the same** if they differ only in case, in white space at either end, in the kind or amount of white space between words, in whether an accented letter is one character or two, or in invisible characters. Those are the ones that Unicode calls default-ignorable, such as U+00AD, U+200B and U+FEFF. The letters i, I, ı and İ are all one, so two people named `Sıla` and `Sila` need something else to tell them apart, such as an email address. Nothing more is guessed: other wording, punctuation or accents, or look-alike letters of another alphabet, make a different text. Texts are kept and shown as they were sent.

- An exam is refused if two responses of one situation read the same. The 400 has the `field` `situations[N].responses` for the first such situation, counting from 0, and its message has their letters. Different situations may share a response.
- A name that reads the same as one in that exam gets 409 `already_invited`, whatever the role.
- Topics that read the same are one topic in the scores and the report. It comes where it first appears, and is spelled as it is there. The paper and the key show each situation's topic as it was sent.
- A text is blank if it has only white space and invisible characters. A blank title, topic, prompt, response, or name of a person or a band gets 400, with its `field`.

Exams and invitations that are already saved stay as they are, even those that would now be refused. Those people can still hand in and be scored, and new invitations are checked against their names. An exam that was saved before topics were joined in this way keeps its grouping, and so do all of its rounds, even new ones.

## Leaving a situation out

If a situation has a misprint, or its answer was passed around, list its number when you close the exam. Numbers are as the paper shows them, from 1, in any order. For an exam of five situations or more:

```sh
office "/exams/$exam/close" --json '{"leave_out": [1, 4]}'
```

Those situations add nothing to the points earned or possible, in the whole score or in their topics. They're in `needs_rewriting` and the key with the verdict `left_out`, and with the `agreed` and `undecided` that they would have had. One that's circular or divided anyway keeps that verdict. A round's paper still shows them. If no points remain, the exam closes and nobody has a score. With no body, no `leave_out` or an empty list, nothing is left out.

Closing is for good, so a slip closes nothing. A number that no situation has, a number that's given twice, or a list of all the situations gets 400 with the field `leave_out`. Any other body that isn't of this form gets 400 too, such as one with a misspelled field.

An exam's rounds leave out what it did. A round can't leave out more, since a whole series is scored by one key: listing a situation that still counts gets 409 `key_is_fixed`, and the round stays open. A situation that's spoiled after the first closing needs a new exam.

## Rounds and the shortlist

A first exam and its rounds are a **series**. Any of their ids starts a round or gives the shortlist, and both get 409 `not_closed` while the first exam is open. A round gets 409 `not_reusable` if the first exam has no points to earn, or has texts that a new exam would be refused for. Several rounds may be open at once.

A round is an exam of its own, with the first exam's situations, `agreement_percent` and bands, and the other routes work on it. Closing it scores its applicants, if it has any, by the first exam's key. Its numbers of teachers are the first exam's, but its participants, scores, counts in bands and averages cover only its own applicants.

- Inviting a teacher to a round gets 409 `panel_is_fixed`.
- An applicant gets 409 `already_invited` if their name reads the same as that of one of the first exam's teachers, anyone who handed in anywhere in the series, or anyone in an open round of it. So someone who missed a closed exam or round may be invited again. Withdrawn people don't count.
- A closed exam's or round's tokens show no situations, but nothing stops someone from copying a paper while it's open, and every round asks the same.
- A round takes 5,000 applicants, and a series 20,000 invitations of applicants.

The shortlist's `applicants` come from the first exam and its closed rounds, and equal scores go in the order of invitation. Each is a row of scores, with the `exam` that they sat and their `place`, which is one more than the number of people in the series with a higher score. An unknown band gets 400 with the field `band`. So does one that begins or ends with a space, since a `+` in an address means a space: ask for `A+` as `?band=A%2B`. If a round closes between two pages, nobody is repeated, and nobody who was there before is skipped.

## What's proved, and what isn't

**Proved about the key and the scores:**
- A comparison is clear exactly when at least `agreement_percent` of the teachers made it. It's never clear without a majority, and always clear if they're unanimous.
- A situation whose clear comparisons go in a circle, of any length, is worth no points. A situation is dropped only if it's circular, divided or left out.
- A situation that's left out earns nobody a point, and isn't among the points possible. Two sheets that differ only on such situations get the same points and score. On every other situation, the points earned and possible are what they would have been.
- Two rankings that differ only on comparisons that aren't clear earn the same points. An applicant who never goes against a clear comparison scores 100, if the exam has a score at all.
- In one exam, equal whole-number scores get the same band, and a higher score never gets a lower band.

**Proved of every route that saves,** including any that's added:
- A first exam's key is made from its own teachers' sheets, at least three, each counted once. The office can leave situations out of it, and can change nothing else. No applicant's rankings go into it, and nor do another exam's or a withdrawn teacher's.
- A round has the situations, agreement percent, bands and way of matching topics of a first exam that's closed, and no teachers. Its closing saves that exam's key.
- When an exam or a round closes, each applicant who handed in gets the points and score that their own sheet earns under its key, and nobody else gets any. They're saved together with the key.
- The same rankings earn the same points and score anywhere in a series, and the same score gets the same band.
- If someone has handed in to a round, no other sheet in its series is under a name that reads the same.
- A saved sheet ranks every response of every situation, and belongs to someone who is invited to that exam in that role.
- No route edits an exam or a sheet of rankings, or changes a closed exam's or round's people, rankings, key or scores.
- No situation of a new exam or round has two responses that read the same, and nobody is newly invited under a name that reads the same as another in that exam. No new text is blank.

Which texts read the same, and which are blank, is only tested.

These proofs assume that the data folder began empty, and that only this program has written to it. So data that an older build saved is only tested. They also trust the library that stores the data.

**Proved of today's routes:**
- While an exam or a round is open, teachers and applicants are shown the same situations and responses, in the order and with the letters by which they're scored. Once it's closed, their papers have no situations.
- A participant's first complete sheet for an open exam is accepted, and saved as it was read.
- A situation that's listed in `leave_out` never counts, whether a first exam or a round is closed. In a first exam, every other situation is as the teachers judged it.
- A closing is refused if `leave_out` has an unknown number, a repeat or every situation. A first exam's is also refused with fewer than three teachers' sheets, and a round's if it lists a situation that still counts. Otherwise an open exam or round closes.
- A closing that's refused changes nothing.
- A round can be started exactly when its first exam is closed, has points to earn, and has no blank text and no two responses of a situation that read the same.
- Each row of scores has its own applicant's name, saved score, band and points by topic. So does each row of the shortlist, for the exam that it names. Who is on the shortlist, their order and their places are only tested.
- A topic has just the situations that name it. The topics' averages and the counts in each band come from all of this exam's saved scores, and no others.
- The list for rewriting has just the dropped situations, in order. Each situation there and in the key is shown with its saved verdict and comparisons, and its undecided pairs.

These are proved of the function that does each route's work. The code around it is only tested: signing in, reading the request and passing it on (such as the `leave_out` list), and writing the reply. A valid request could also be stopped by an internal error, the server's limits or the checks on every change (below), and only tests show that it isn't.

**The seal.** Other modules can't read a sheet out of src/vault.stet. A route can ask it only who has handed in and how many, and it's proved that swapping a sheet for any other changes neither answer. The compiler lets only the closing route work out a key or scores, and only the store's rules look at a change to a sheet.

It's only tested that replies, refusals and the log give nothing more away. The tests run every route twice, with one person's sheet changed, and compare the replies. They do so while an exam or a round is open, after closing and after a withdrawal, even with that person's token and idempotency key. Nothing checks how long a reply takes.

The key and the scores themselves can give rankings away, as with a small panel or an office that makes up teachers. NOTES.md has the cases.

**Checked on every change:** a key is saved together with as many scores as there are applicants who handed in, and an exam and its series stay within their limits on people.

**Also only tested:**
- Paging through the scores lists each applicant once, in order. So does paging through the shortlist, which can be cut at a band.
- Which spellings are the same topic or band's name, and the order of the topics.
- A valid exam is accepted and kept as it was sent. So is a free name, such as that of someone who missed a round.
- What a refusal says, and the numbers of people who were invited or handed in.
- Who may call each route, and which query parameters it refuses.
- Data from an older build opens, and gives the same results.
- A race, a crash or a full disk never loses acknowledged rankings, or leaves half a closing.

Closings of random exams are compared with the plain model in src/plain_closing.tests, and random series with the one in src/plain_series.tests. test/old_data, test/old_first_exams, test/old_spoiled_exam and test/old_spellings are data folders that older builds wrote, and test/largest_exam.stet runs the largest exam and series through the built server.
