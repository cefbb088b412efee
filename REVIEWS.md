# Reviews

## 2027-01-09, of b08d94c

### What was tried
All of it was sent to the built server. Only the name matching below went wrong.
- 400 drawn series, with ties, circles, withdrawals, situations left out, rounds and small pages, against a model written for this review. Keys, scores, reports and shortlists all matched, and again after a kill and a restart.
- About 50 odd bodies and headers for a closing, odd sheets, names, bands' names and cursors, repeated idempotency keys, and strangers' and participants' tokens on the office's routes.
- 60 races of sheets, withdrawals and three closings with different lists, half of them with a kill. No acknowledged sheet was lost, and at most one list counted. One name sent to four rounds at once was invited once.
- The largest exam, with 101 bands, in nine kinds of text, two of them with 5,000 applicants. Creating, closing and reading each took under 0.2 s.
- README.md's example and the three old data folders, which work. A data file cut short and a second server on one folder are both refused at the start.

### Bugs
**1. A Turkish name in capitals counts as another person, who gets a second sitting or a second vote.**
- Input: three teachers rank one situation abc. The applicant `Ayşe Yılmaz` hands in cba, and the exam is closed. In a round of it, invite the applicant `AYŞE YILMAZ`.
- Right answer: 409 `already_invited`. The second name is the first in capitals, in Turkish and by Unicode's default rules alike. README.md says that texts which "differ only in case" read the same, and NOTES.md's rules 7, 8 and 11 rest on that.
- What it did: 201. She handed in abc, and the shortlist had her twice, with 100 in place 1 and with 0.
- Likewise, `Ali Yıldız`, `ALI YILDIZ` and `ALİ YILDIZ` were all invited to one exam as teachers, and it closed with them as its whole panel. An exam with the responses `Call Mr. Yılmaz` and `CALL MR. YILMAZ` in one situation got 201, not 400.
- It was seen only with ı and İ. German, Greek and Vietnamese names in capitals were refused. The owner asked for "today's rule for names", which already had this gap, but no page of the project mentions it.

### For the owner to decide
Each of these was seen. None breaks a stated rule.
1. **A list that's put in the address is ignored, and the exam closes for good.** `POST /exams/:exam/close?leave_out=1` with no body gets 200, and situation 1 counts. Only slips in the body are refused, and the reply doesn't say what was left out. Should a closing with a query be refused?
2. **A situation that's spoiled after the first closing counts in every round.** Listing it gets 409 `key_is_fixed`. This is NOTES.md's open question.
3. **Someone who misses an exam can study its paper, and then sit it.** Their token still shows the paper after closing, and they may be invited to a round, which has the same situations.
4. **Leaving out may leave too little to judge by.** With one point left, an applicant who ranked the other situation backward got 100, strong. Should there be a least number of points?
5. **Other slips in an address pass silently.** `shortlist?bands=good` lists everyone, though `?band=` is refused to prevent just that. A `from` that's damaged, or is another list's, gives the first page again.
6. **A round that closes between two pages can hide its best applicant.** Dee, Eli and Fay, all on 62, were shown in places 1, 1 and 2, and the round's Hal, on 100, on neither page. NOTES.md says so, but the reply gives no sign.
7. **The owner has already accepted these two.** With two made-up teachers at 60%, the key gave the one real teacher's whole ranking. And only default-ignorable characters count as invisible, so a name of just U+2800 (the blank Braille cell) or U+0000 is taken.
