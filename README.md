# Classroom Judgment Test

This HTTP service helps a school district choose substitute teachers. The hiring office writes an exam of classroom situations, each with a few possible responses. Experienced teachers and applicants then rank those responses in private. When the office closes the exam, the service builds an answer key from what the teachers clearly agree on, and scores the applicants against it.

The office gets each applicant's score, band and results by topic, and a list of the situations that need rewriting. The service never shows anyone's rankings.

## Holding an exam

Build and start the server. `OFFICE_TOKENS` has a `name:token` pair for each member of the office, with commas between them.

```sh
stet build
OFFICE_TOKENS=pat:[REDACTED] tmp/main
```

Run the rest of this page's examples in one other shell, in order. They need curl 7.82 or later. The first defines two helpers: `office` sends a request as the office, and `field` picks one field out of a reply.

```sh
office() { route=$1; shift; curl -s "127.0.0.1:8080$route" -H 'Authorization: Bearer [REDACTED]' "$@"; echo; }
field() { sed -E "s/.*\"$1\":\"([^\"]*)\".*/\1/"; }
```

**1. Write the exam, and mix up each situation's responses.** Everyone sees them in the order in which you wrote them, lettered from `a`. If you write them best first, an applicant can hand in "a, b, c" unread and score 100.

```sh
spring='{"title": "Spring hiring", "situations": [
  {"topic": "Safety", "prompt": "The fire alarm rings during a quiz.",
   "responses": ["Finish the quiz", "Lead the class out", "Phone the office"]},
  {"topic": "Conduct", "prompt": "Two pupils argue during group work.",
   "responses": ["Send both out of the room", "Ignore them", "Talk to each of them quietly"]}]}'
exam=$(office /exams --json "$spring" | field id)
```

**2. Invite the applicants, and at least three teachers.** Each invitation's reply has a token, which you pass on to that person. They use it to read the paper, and to hand in one sheet, which ranks each situation's responses from best to worst. Here Dee does that.

```sh
invite() { office "/exams/$exam/participants" --json "{\"name\": \"$1\", \"role\": \"$2\"}" | field token; }
hand_in() { curl -s 127.0.0.1:8080/answers -H "Authorization: Bearer $1" --json "{\"rankings\": [$2]}"; }

dee=$(invite Dee applicant)
curl -s 127.0.0.1:8080/paper -H "Authorization: Bearer $dee"; echo
hand_in "$dee" '["b", "c", "a"], ["c", "b", "a"]'
```

Three teachers do the same, and so does Eli, who doesn't read the paper.

```sh
panel() {
  hand_in "$(invite Ann teacher)" '["b", "c", "a"], ["c", "a", "b"]'
  hand_in "$(invite Bo teacher)" '["b", "c", "a"], ["c", "a", "b"]'
  hand_in "$(invite Cy teacher)" '["b", "c", "a"], ["c", "b", "a"]'
}

panel
hand_in "$(invite Eli applicant)" '["a", "b", "c"], ["a", "b", "c"]'
```

**3. Close the exam, and read the results.** Closing can't be undone.

```sh
office "/exams/$exam/close" -X POST
office "/exams/$exam/scores"
office "/exams/$exam/report"
```

There are five points to earn, since the teachers aren't clear on `a` against `b` in the second situation. Dee earns all five and scores 100, which is strong. Eli earns one and scores 20, which is low.

### Scoring later applicants

Later applicants sit a **round** of a closed exam. It asks the same, needs no teachers, and is scored by the first exam's key. One **shortlist** ranks the applicants of the exam and of all its closed rounds.

```sh
exam=$(office "/exams/$exam/rounds" --json '{"title": "Autumn"}' | field id)
hand_in "$(invite Fay applicant)" '["c", "b", "a"], ["c", "a", "b"]'
office "/exams/$exam/close" -X POST
office "/exams/$exam/shortlist?band=good"
```

This lists everyone who is good or better: Dee in place 1 with 100, and Fay in place 2 with 80.

### Leaving a situation out

If a situation has a misprint, or its answer was passed around, list its number when you close the exam. This holds a new exam, and closes it without its first situation.

```sh
exam=$(office /exams --json "$spring" | field id)
panel
hand_in "$(invite Gus applicant)" '["a", "b", "c"], ["c", "a", "b"]'
office "/exams/$exam/close" --json '{"leave_out": [1]}'
office "/exams/$exam/scores"
```

Gus earns both of the points that remain, and scores 100.

## How scores are worked out

1. A comparison of two responses is **clear** if at least 75% of the teachers who handed in made it the same way. An exam can set another share, as its `agreement_percent`.
2. A situation is dropped as **circular** if its clear comparisons go in a circle, or as **divided** if fewer than half of its pairs are clear. Those, and any that the office has **left out**, are the situations that need rewriting.
3. An applicant earns a point for each remaining clear comparison that they made the same way. Their **score** is their percentage of those points, rounded down, and their **band** is the highest whose `min_score` it reaches. With no points to earn, both are null.

## Limits to know about

- A situation with more responses weighs more, since each clear pair is a point. Eight responses are worth up to 28 points, and two are worth 1.
- Leaving situations out may leave as little as one point to judge by. The scores show how many were `possible`.
- Nothing stops someone from copying a paper while it's open, and every round asks the same.
- With both bands `A+B` and `A B`, `?band=A+B` gives `A B`, since a `+` in an address means a space. Such an exam is still accepted, and `?band=A%2BB` gives the other band.
- Stop the server before copying or restoring its data.
- `/healthz` says `ok` even while nothing can be saved, as when the disk is full.
- A withdrawn person's data can stay in the files for a while.
- The files aren't encrypted, so whoever can read them can read the rankings.

## Reference

### Settings

The server listens on `HOST` and `PORT`, which are 127.0.0.1 and 8080 by default. It keeps its files in the folder that `DATA` names, or else in `data`. `HOSTS` lists the names that a deployed server answers to.

### Routes

Every route but `GET /healthz` takes a bearer token. An error is `{"error": code, "message": …}`, with a `field` if one is at fault. Lists take `?limit=` (up to 200) and `?from=`, which is the previous page's `next`. On the office's routes, a query parameter that the route doesn't take gets 400 and changes nothing. That comes after signing in, and before any 404 or 409.

These routes are the office's:
- `POST /exams` creates an exam from a `title`, `situations` and, optionally, `agreement_percent` and `bands`.
- `GET /exams` lists the exams and rounds, and `GET /exams/:exam` shows one, with how many people have handed in. `round_of` is a round's first exam, or null.
- `POST /exams/:exam/rounds` starts a round, from a `title` alone.
- `POST /exams/:exam/participants` invites a `name` in the `role` of `teacher` or `applicant`. The reply has their `token`, which is shown only this once.
- `GET /exams/:exam/participants` lists who is invited, and whether they've handed in.
- `DELETE /exams/:exam/participants/:id` withdraws an invitation, and discards its rankings unread.
- `POST /exams/:exam/close` makes the key and the scores, for good, and may take a `leave_out`. Unless it's a round, it's refused until at least three teachers have handed in.
- `GET /exams/:exam/report` gives the number of applicants in each band, each topic's average, and `needs_rewriting`.
- `GET /exams/:exam/scores` lists each applicant's score, band and results by topic.
- `GET /exams/:exam/key` gives each situation's `verdict`, `agreed` comparisons and `undecided` pairs.
- `GET /exams/:exam/shortlist` lists everyone with a score in the series, highest first. `?band=` keeps that band and those above it.

These routes are a teacher's or an applicant's:
- `GET /paper` shows the situations, with their responses lettered from `a`. Once the exam or round is closed, `situations` is empty, and the rest of the reply stays.
- `POST /answers` seals `rankings`, which has all of each situation's letters, best first, in the order of the situations. A second sheet gets 409 `already_handed_in`, or `already_done` if it repeats the first's `idempotency-key` header, whatever its rankings.

### Exams and their texts

An exam has 1 to 100 situations, each with a `topic`, a `prompt` of up to 4,000 bytes and 2 to 8 `responses` of up to 1,000. Titles, topics and names have up to 200 bytes. It takes 200 teachers and 5,000 applicants. `agreement_percent` is 60 to 100, and 75 by default. `bands` go from highest to lowest and end at 0, as in `[{"name": "pass", "min_score": 70}, {"name": "fail", "min_score": 0}]`. The default is strong from 85, good from 70, borderline from 55, and low.

Two texts **read the same** if they differ only in case, in white space at either end, in the kind or amount of white space between words, in whether an accented letter is one character or two, or in invisible characters. Those are the ones that Unicode calls default-ignorable, such as U+00AD, U+200B and U+FEFF. The letters i, I, ı and İ are all one, so two people named `Sıla` and `Sila` need something else to tell them apart, such as an email address. Nothing more is guessed: other wording, punctuation or accents, or look-alike letters of another alphabet, make a different text. Texts are kept and shown as they were sent.

- An exam is refused if two responses of one situation read the same. The 400 has the `field` `situations[N].responses` for the first such situation, counting from 0, and its message has their letters. Different situations may share a response.
- A name that reads the same as one in that exam gets 409 `already_invited`, whatever the role.
- Topics that read the same are one topic in the scores and the report. It comes where it first appears, and is spelled as it is there. The paper and the key show each situation's topic as it was sent.
- A text is blank if it has only white space and invisible characters. A blank title, topic, prompt, response, or name of a person or a band gets 400, with its `field`.

Exams and invitations that are already saved stay as they are, even those that would now be refused. Those people can still hand in and be scored, and new invitations are checked against their names. An exam that an older build saved with such topics apart keeps them apart, and so do all of its rounds, even new ones.

### What `leave_out` does

The numbers in `leave_out` are as the paper shows them, from 1, in any order. Those situations add nothing to the points earned or possible, in the whole score or in their topics. They're in `needs_rewriting` and the key with the verdict `left_out`, and with the `agreed` and `undecided` that they would have had. One that's circular or divided anyway keeps that verdict. A round's paper still shows them. If no points remain, the exam closes and nobody has a score. With no body, no `leave_out` or an empty list, nothing is left out.

Closing is for good, so a slip closes nothing. A number that no situation has, a number that's given twice, or a list of all the situations gets 400 with the field `leave_out`. Any other body that isn't of this form gets 400 too, such as one with a misspelled field.

An exam's rounds leave out what it did. A round can't leave out more, since a whole series is scored by one key: listing a situation that still counts gets 409 `key_is_fixed`, and the round stays open. It may list those that its first exam dropped, for any reason. A situation that's spoiled after the first closing needs a new exam.

### Rounds and the shortlist

A first exam and its rounds are a **series**. Any of their ids starts a round or gives the shortlist, and both get 409 `not_closed` while the first exam is open. A round gets 409 `not_reusable` if the first exam has no points to earn, or has texts that a new exam would be refused for. Several rounds may be open at once.

A round is an exam of its own, with the first exam's situations, `agreement_percent` and bands, and the other routes work on it. Closing it scores its applicants, if it has any, by the first exam's key. Its numbers of teachers are the first exam's, but its participants, scores, counts in bands and averages cover only its own applicants.

- Inviting a teacher to a round gets 409 `panel_is_fixed`.
- An applicant gets 409 `already_invited` if their name reads the same as that of one of the first exam's teachers, anyone who handed in anywhere in the series, or anyone in an open round of it. So someone who missed a closed exam or round may be invited again. Withdrawn people don't count.
- A round takes 5,000 applicants, and a series 20,000 invitations of applicants.

The shortlist's `applicants` come from the first exam and its closed rounds, and equal scores go in the order of invitation. Each is a row of scores, with the `exam` that they sat and their `place`, which is one more than the number of people in the series with a higher score. An unknown band gets 400 with the field `band`. So does one that begins or ends with a space, which is how a `+` arrives, so ask for `A+` as `?band=A%2B`. If a round closes between two pages, nobody is repeated, and nobody who was there before is skipped.

## What's proved, and what's only tested

The compiler proves a claim for every input, while a test tries only some. In short, it's proved that the key comes from the teachers alone, that each score follows from the key, and that a closed exam never changes. Signing in, matching names, paging, older builds' data and surviving a crash are only tested.

### Proved about the key and the scores

- A comparison is clear exactly when at least `agreement_percent` of the teachers made it. It's never clear without a majority, and always clear if they're unanimous.
- A situation whose clear comparisons go in a circle, of any length, is worth no points. A situation is dropped only if it's circular, divided or left out.
- A situation that's left out earns nobody a point, and isn't among the points possible. Two sheets that differ only on such situations get the same points and score. On every other situation, the points earned and possible are what they would have been.
- Two rankings that differ only on comparisons that aren't clear earn the same points. An applicant who never goes against a clear comparison scores 100, if the exam has a score at all.
- In one exam, equal whole-number scores get the same band, and a higher score never gets a lower band.

### Proved of every route that saves

These also hold for any route that's added later.

- A first exam's key is made from its own teachers' sheets, at least three, each counted once. The office can leave situations out of it, and can change nothing else. No applicant's rankings go into it, and nor do another exam's or a withdrawn teacher's.
- A round has the situations, agreement percent, bands and way of matching topics of a first exam that's closed, and no teachers. Its closing saves that exam's key.
- When an exam or a round closes, each applicant who handed in gets the points and score that their own sheet earns under its key, and nobody else gets any. They're saved together with the key.
- The same rankings earn the same points and score anywhere in a series, and the same score gets the same band.
- If someone has handed in to a round, no other sheet in its series is under a name that reads the same.
- A saved sheet ranks every response of every situation, and belongs to someone who is invited to that exam in that role.
- No route edits an exam or a sheet of rankings, or changes a closed exam's or round's people, rankings, key or scores.
- No situation of a new exam or round has two responses that read the same, and nobody is newly invited under a name that reads the same as another in that exam. No new text is blank.

Which texts read the same, and which are blank, is only tested.

These proofs assume that the data folder began empty, and that only this program has written to it. So data that an older build saved is only tested. They also trust the library that stores the data.

### Proved of today's routes

- While an exam or a round is open, teachers and applicants are shown the same situations and responses, in the order and with the letters by which they're scored. Once it's closed, their papers have no situations.
- A participant's first complete sheet for an open exam is accepted, and saved as it was read.
- A situation that's listed in `leave_out` never counts, whether a first exam or a round is closed. In a first exam, every other situation is as the teachers judged it.
- A closing is refused if `leave_out` has an unknown number, a repeat or every situation. A first exam's is also refused with fewer than three teachers' sheets, and a round's if it lists a situation that still counts. Otherwise an open exam or round closes.
- A closing that's refused changes nothing.
- A round can be started exactly when its first exam is closed, has points to earn, and has no blank text and no two responses of a situation that read the same.
- Each row of scores has its own applicant's name, saved score, band and points by topic. So does each row of the shortlist, for the exam that it names. Who is on the shortlist, their order and their places are only tested.
- A topic has just the situations that name it. The topics' averages and the counts in each band come from all of this exam's saved scores, and no others.
- The list for rewriting has just the dropped situations, in order. Each situation there and in the key is shown with its saved verdict and comparisons, and its undecided pairs.

These are proved of the function that does each route's work. The code around it is only tested: signing in, reading the request and passing it on (such as the `leave_out` list), and writing the reply. A valid request could also be stopped by an internal error, the server's limits or the checks on every change (below), and only tests show that it isn't.

### The seal on the rankings

Other modules can't read a sheet out of src/vault.stet. A route can ask it only who has handed in and how many, and it's proved that swapping a sheet for any other changes neither answer. The compiler lets only the closing route work out a key or scores, and only the store's rules look at a change to a sheet.

It's only tested that replies, refusals and the log give nothing more away. The tests run every route twice, with one person's sheet changed, and compare the replies. They do so while an exam or a round is open, after closing and after a withdrawal, even with that person's token and idempotency key. Nothing checks how long a reply takes.

The key and the scores themselves can give rankings away, as with a small panel or an office that makes up teachers. NOTES.md has the cases.

### Checked on every change

The server refuses a change unless a key is saved together with as many scores as there are applicants who handed in, and an exam and its series stay within their limits on people.

### Only tested

- Paging through the scores lists each applicant once, in order. So does paging through the shortlist, which can be cut at a band.
- The right spellings count as the same topic or band's name, and topics come in the right order.
- A valid exam is accepted and kept as it was sent. So is a free name, such as that of someone who missed a round.
- A refusal gives the right reason, and the numbers of people who were invited or handed in are right.
- Each route lets in only the right callers, and the office's routes refuse the query parameters that they don't take.
- Data from an older build opens, and gives the same results.
- A race, a crash or a full disk never loses acknowledged rankings, or leaves half a closing.

The tests in src/scenes run the whole server, with a file for each subject. Closings of random exams are compared with the plain model in src/plain_closing.tests, and random series with the one in src/plain_series.tests. test/old_data, test/old_first_exams, test/old_spoiled_exam and test/old_spellings are data folders that older builds wrote, and test/largest_exam.stet runs the largest exam and series through the built server.
