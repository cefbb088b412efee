# Reviews

## 2027-01-09, of b08d94c

### What was tried
All of it was sent to the built server. Only the name matching below went wrong.
- 400 drawn series, with ties, circles, withdrawals, situations left out, rounds and small pages, against a model written for this review. Keys, scores, reports and shortlists all matched, and again after a kill and a restart.
- About 50 odd bodies and headers for a closing, odd sheets, names, bands' names and cursors, repeated idempotency keys, and strangers' and participants' tokens on the office's routes.
- 60 races of sheets, withdrawals and three closings with different lists, half of them with a kill. No acknowledged sheet was lost, and at most one list counted. One name sent to four rounds at once was invited once.
- The largest exam, with 101 bands, in nine kinds of text, two of them with 5,000 applicants. Creating, closing and reading each took under 0.2 s.
- README.md's example and the three old data folders, which work. A data file cut short and a second server on one folder are both refused at the start.

### Bugs
**1. A Turkish name in capitals counts as another person, who gets a second sitting or a second vote.**
- Input: three teachers rank one situation abc. The applicant `Ayşe Yılmaz` hands in cba, and the exam is closed. In a round of it, invite the applicant `AYŞE YILMAZ`.
- Right answer: 409 `already_invited`. The second name is the first in capitals, in Turkish and by Unicode's default rules alike. README.md says that texts which "differ only in case" read the same, and NOTES.md's rules 7, 8 and 11 rest on that.
- What it did: 201. She handed in abc, and the shortlist had her twice, with 100 in place 1 and with 0.
- Likewise, `Ali Yıldız`, `ALI YILDIZ` and `ALİ YILDIZ` were all invited to one exam as teachers, and it closed with them as its whole panel. An exam with the responses `Call Mr. Yılmaz` and `CALL MR. YILMAZ` in one situation got 201, not 400.
- It was seen only with ı and İ. German, Greek and Vietnamese names in capitals were refused. The owner asked for "today's rule for names", which already had this gap, but no page of the project mentions it.

### For the owner to decide
Each of these was seen. None breaks a stated rule.
1. **A list that's put in the address is ignored, and the exam closes for good.** `POST /exams/:exam/close?leave_out=1` with no body gets 200, and situation 1 counts. Only slips in the body are refused, and the reply doesn't say what was left out. Should a closing with a query be refused?
2. **A situation that's spoiled after the first closing counts in every round.** Listing it gets 409 `key_is_fixed`. This is NOTES.md's open question.
3. **Someone who misses an exam can study its paper, and then sit it.** Their token still shows the paper after closing, and they may be invited to a round, which has the same situations.
4. **Leaving out may leave too little to judge by.** With one point left, an applicant who ranked the other situation backward got 100, strong. Should there be a least number of points?
5. **Other slips in an address pass silently.** `shortlist?bands=good` lists everyone, though `?band=` is refused to prevent just that. A `from` that's damaged, or is another list's, gives the first page again.
6. **A round that closes between two pages can hide its best applicant.** Dee, Eli and Fay, all on 62, were shown in places 1, 1 and 2, and the round's Hal, on 100, on neither page. NOTES.md says so, but the reply gives no sign.
7. **The owner has already accepted these two.** With two made-up teachers at 60%, the key gave the one real teacher's whole ranking. And only default-ignorable characters count as invisible, so a name of just U+2800 (the blank Braille cell) or U+0000 is taken.

## 2027-01-09, second review, of 536bedc

This looked where the review above didn't, and found no new bug. That review's bug is still there.

### What was tried
All of it was sent to the built server.
- **Texts.** 32,665 pairs of responses were compared with a model of README.md's rule. They had each character of Unicode 14 against its other cases and forms, every space and invisible character, and drawn runs of accents. All matched, and ı is the only letter that passes beside its own capital. Every space and invisible character is refused as a name.
- **Many rounds.** The largest exam, with 200 teachers, had 400 rounds, and 32 callers at once filled and closed them. Just 20,000 of 20,100 invitations were taken, and the shortlist had each person once, in order. A restart on those 550 MB took about a second.
- **Older builds.** Three earlier commits were built, and drawn exams were saved by each alone and by all in turn, with and without a kill. Today's build gave the same results, and closed their open exams. Going back, an older build refuses data that it can't keep, and harms none of it.
- **The data folder.** Each file was removed, emptied and swapped for an older copy, and 100 bits were flipped, one at a time. The server either had everything or refused to start. It works through a link. If the folder is removed, moved or swapped while in use, writes get 503.
- **Kills and limits.** 30 kills and stops under load, with 15 more kills just after a start, lost no acknowledged sheet and brought back no withdrawn one. With memory full, or a file at its size limit, writes were refused and nothing acknowledged was lost.
- **Callers.** A closing whose body is cut off closes nothing. A sheet that's still arriving at a withdrawal or a closing is refused. Idempotency keys shared between people and exams, 1,500 guessed tokens, deeply nested sheets and slips in `OFFICE_TOKENS` did no harm. A participant's token was in neither the files nor the log.

### For the owner to decide
Each of these was seen. They add to the list above.
1. **One long situation can outweigh all the others.** Each pair is a point, so eight responses are worth up to 28 and two are worth 1. In an exam with one of eight and nine of two, an applicant who matched the teachers on those nine got 24, low. One who matched only on the long one got 75, good. That follows README.md's rule, but the office isn't warned. Should situations weigh the same?
2. **An office that writes the best response first gives the answers away.** Everyone is shown the responses in the order in which they were written. If the teachers agree with that order, handing in a, b, c unread gets 100. README.md's own example is written best first. Should it tell the office to shuffle them?
3. **Copying a backup over a running server's files can lose sheets that are acknowledged afterward.** The server usually noticed, and answered 503. But in 4 of 24 tries it first gave 204 to between two and six sheets that were gone after a restart, and in 2 more it took sheets and then wouldn't start. README.md says nothing on backups. Should it say how to make one, and to stop the server before restoring it?
4. **`/healthz` says `ok` while nothing can be saved.** It did so while sheets got 507 for lack of room, and 503 after the folder was moved. So a monitor wouldn't tell the office that applicants can't hand in.
5. **A band named `A+` is easily taken for `A`.** With both bands, `shortlist?band=A+` lists A too, since a `+` in an address is a space, and spaces around a band's name are ignored. `?band=A%2B` gives the right list.
6. **The Turkish gap also reaches topics and bands.** The topics `Sınıf` and `SINIF` are reported as two, and `?band=iyi` gets 400 for the band `İyi`. Joining such topics would change saved exams' reports, against rule 9 of NOTES.md, so whoever mends names has to decide on these separately.
7. **Withdrawing someone doesn't erase them from the files at once.** Just after it, their name was still in the data folder. The store's manual says that removed data, which includes a sheet, can stay for a day. README.md says only that the rankings are discarded.
