# Reviews
The ticket "Five faults" settled every bug and question in the two reviews of 2027-01-08. README.md has the limits that remain.

## 2027-01-08, at ca4c33a
Two bugs were found, both on uncommon input. None was found in the weaving itself.

### Bugs
1. **The zero in a Chinese or Japanese date is left out of the cloth, with no warning.**
   - Input: `tmp/main "二〇二七年" -w 61`. That's the usual way to write the year 2027 in characters, and 〇 (U+3007) is its zero.
   - Right answer: five labeled threads, with 〇 in the key. Rule 2 in NOTES.md has every letter traced to a thread. Spaces, punctuation and symbols get none, but this is a digit of the date, and the year's other spelling, 二零二七年, does get five.
   - What it did: it exited with 0, and printed exactly what it prints for 二二七年, the year 227. The Letter row begins `二 + 二 + 七 年`. 二〇〇八 (2008) is woven as 二八. The Ethiopic numerals in "ሰላም ፲፱፻" are lost too.
2. **If the pictures are links, a run overwrites a kept draft, and leaves it paired with the old cloth.**
   - Input:

         tmp/main Ann -w 61 -o out
         (cd out; for p in draft cloth; do mv $p.svg ann-$p.svg; ln -s ann-$p.svg $p.svg; done)
         tmp/main Bob -w 61 -o out

   - Right answer: ann-draft.svg and ann-cloth.svg are still from one run, whether both links are followed, both are replaced or the run is refused. NOTES.md says that a run never leaves a draft beside another run's cloth.
   - What it did: it exited with 0. ann-draft.svg is now Bob's draft, while ann-cloth.svg is still Ann's cloth, and Ann's draft is gone. draft.svg is still a link, and cloth.svg no longer is.

### For the owner to decide
- **Should a conjunct get one thread?** "लक्ष्मी" (Lakshmi) gets two labeled threads for its four consonants, and the same threading as "लक". The labels show the whole name. NOTES.md has such a rule only for Korean.
- **Should there be a warning when something that reads as a letter gets no thread?** "Ⓐnna" is woven as NNA, as NOTES.md says, and so is "🅰nna".
- **Should the advice allow for both limits at once?** `Grandma -w 12 -s 7` is told that it needs a width of at least 13. At 13 it's refused again, and told to try `--max-skip 9`. A width of 15 works with the limit of 7, but the advice never says so.
- **Should a named mapping keep its added threads at every width?** `Ada --mapping "quarters 1234"` begins on shafts 1 2 1 4 at width 31, and 1 4 1 2 at 61. So a sample may not show the wider piece's pattern. README.md warns of this.
- **Should a failed save keep the old cloth?** If draft.svg is a folder, or a link that leads out of the folder, the run exits with 3, and the old cloth.svg has been deleted.
- **Should a narrower border be advised?** 62,100 A's at `-w 250000 --border 1000` are told to shorten the phrase, though `--border 4` works. NOTES.md allows this.

### What was tried
- 1,600 random runs, mixing all the options, against a separate model that tries every choice of added threads. The 783 that were woven had their directions, both pictures' yarn, size, heddles and yardage checked. All matched, except that a score exactly halfway between two tenths may go down (35.75% prints as 35.7%), which no rule forbids.
- Each of the 18 names on 12 phrases. Only the mark moved, a rejected one was refused, and naming the winner changed nothing.
- Four phrases of 42 to 104 letters against a full search. No mapping fell short by more than 0.3 points.
- About 50 odd phrases, with other scripts, joiners, emoji, markup and control characters, and about 35 odd command lines.
- Long and repetitive phrases, up to 131,000 letters and 250000 threads. None took over 7 s.
- Saving through links, six runs at once, killed runs and a full standard output.
- Both pictures, by eye in a browser. A bed-sized cloth.svg, 2001 by 2400, took about 20 s to open there.

## 2027-01-08, at 77ba008
This looked where the review above didn't. The code hasn't changed, so that review's two bugs are still open. Three more were found: one in saving, and two small ones in the titles. None was found in the weaving.

### Bugs
1. **A write-protected cloth.svg is deleted, even by a run that's refused because the pictures are protected.**
   - Input, as a user whom file modes apply to (root ignores them):

         tmp/main Ann -w 61 -o out
         chmod a-w out/*.svg
         tmp/main Bob -w 61 -o out

   - Right answer: both of Ann's pictures are still there. They were protected so as to keep them, and the run honors that for the draft.
   - What it did: it exited with 3, and said only `"out/draft.svg": access is denied`. Ann's cloth.svg was gone. If only cloth.svg is protected, it's replaced, and the run exits with 0. The review above asked about failed saves, but here it's the weaver's own precaution that fails.
   - A private cloth loses its mode too. After `chmod 600 out/*.svg` and another run with a umask of 022, draft.svg is still 600, but cloth.svg is 644. So anyone can read the hidden phrase in its title.
2. **An old-form kanji in a Japanese name is changed to the modern one, even in the titles.**
   - Input: `tmp/main "$(printf '大\357\250\220')" -w 61`. That's the surname Ōtsuka with U+FA10, the form of 塚 that has one more stroke.
   - Right answer: the titles have U+FA10. NOTES.md says that they keep the phrase as it was typed. Unicode counts the two as equivalent, but they're drawn differently, and a family may use just one.
   - What it did: the title and the Letter row have 塚 (U+585A), with no warning. U+FA19 likewise becomes 神 (U+795E). An invisible direction mark changes a title too: "Sa", U+200E, "ra" is titled "Sa ra".
3. **A row of emoji pushes the end of the title off draft.svg.**
   - Input: `tmp/main "Mom $(printf '🌸%.0s' $(seq 25)) Jo" -w 61`.
   - Right answer: the whole title is on the page, as it is with other long ornaments.
   - What it did: in Chromium, with Noto Color Emoji, the page is 992 pixels wide and "Jo" begins at 996, so it can't be seen. With 20 flowers it just fits. README.md says that nothing checks whether the text fits.

### For the owner to decide
- **Should filler get a thread?** The Arabic stretching stroke (U+0640) does, so "محـــمد" has seven labeled threads where "محمد" has four. So does the blank U+3164, which is pasted as a space in online names. Its thread has no visible label and no `+`, its entry in the key is blank, and a phrase of nothing else is woven.
- **Should pasted names in other scripts be woven as they read?** README.md says that a pasted name is, but NOTES.md respells only A to Z and 0 to 9. "ﻣﺤﻤﺪ", in the joined forms that a PDF may give, is threaded differently from "محمد", with its two م's on different shafts. "ﻋﻼء" has one thread for ل and ا together. Half-width "ｻｸﾗ" differs from "サクラ", and small capitals "ᴀɴɴᴀ" don't go with A and N.
- **Is Ł a letter with an accent?** It's treated like Ø, so with `cycle 1234` "Łucja" begins on shaft 3 and "Lucja" on 4. The key does show it.
- **Should a repeated option be refused?** `--mapping "cycle 1234" --mapping "zigzag 1234"` weaves only the second, with no warning.

### What was tried
- The search on 19 phrases of 40 to 9,700 letters, both prose and repeated names, each at four pairs of width and skip limit, against a separate optimizer. The most that it beat a mapping by was 1.5 points: Psalm 23 at `-w 1853 -s 15` gets 89.8%, where 91.3% is possible. README.md allows for that. The optimizer isn't exhaustive, so the gap could be larger.
- 8,000 random phrases from every Unicode category, heavy in marks, joiners and compatibility forms. None crashed, and both pictures were always well-formed XML. The printed key and Letter rows matched draft.svg, and each label was in the key once, on its shaft. That leaves out 81 phrases in which a character such as a stray Thai ำ took a neighboring space or `+` into its label.
- 67 runs at width 250000, with runs of growing or shrinking length, skip limits from 3 to a billion, 20,900 different characters, and one letter with 64,000 accents. None took over 7 s or 460 MB.
- Saving over protected, private and hard-linked pictures and a named pipe, into a linked or locked folder, and under a limit on file size.
- About 40 odd command lines, and the command's own text and draft.svg as the phrase.
- Hebrew and Arabic drafts with borders, and the longest notes, measured in Chromium. The keys read from left to right, and all the text was within the page.
