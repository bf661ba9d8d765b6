# Reviews

## 2027-01-08, at ca4c33a
Two bugs were found, both on uncommon input. None was found in the weaving itself.

### Bugs
1. **The zero in a Chinese or Japanese date is left out of the cloth, with no warning.**
   - Input: `tmp/main "二〇二七年" -w 61`. That's the usual way to write the year 2027 in characters, and 〇 (U+3007) is its zero.
   - Right answer: five labeled threads, with 〇 in the key. Rule 2 in NOTES.md has every letter traced to a thread. Spaces, punctuation and symbols get none, but this is a digit of the date, and the year's other spelling, 二零二七年, does get five.
   - What it did: it exited with 0, and printed exactly what it prints for 二二七年, the year 227. The Letter row begins `二 + 二 + 七 年`. 二〇〇八 (2008) is woven as 二八. The Ethiopic numerals in "ሰላም ፲፱፻" are lost too.
2. **If the pictures are links, a run overwrites a kept draft, and leaves it paired with the old cloth.**
   - Input:

         tmp/main Ann -w 61 -o out
         (cd out; for p in draft cloth; do mv $p.svg ann-$p.svg; ln -s ann-$p.svg $p.svg; done)
         tmp/main Bob -w 61 -o out

   - Right answer: ann-draft.svg and ann-cloth.svg are still from one run, whether both links are followed, both are replaced or the run is refused. NOTES.md says that a run never leaves a draft beside another run's cloth.
   - What it did: it exited with 0. ann-draft.svg is now Bob's draft, while ann-cloth.svg is still Ann's cloth, and Ann's draft is gone. draft.svg is still a link, and cloth.svg no longer is.

### For the owner to decide
- **Should a conjunct get one thread?** "लक्ष्मी" (Lakshmi) gets two labeled threads for its four consonants, and the same threading as "लक". The labels show the whole name. NOTES.md has such a rule only for Korean.
- **Should there be a warning when something that reads as a letter gets no thread?** "Ⓐnna" is woven as NNA, as NOTES.md says, and so is "🅰nna".
- **Should the advice allow for both limits at once?** `Grandma -w 12 -s 7` is told that it needs a width of at least 13. At 13 it's refused again, and told to try `--max-skip 9`. A width of 15 works with the limit of 7, but the advice never says so.
- **Should a named mapping keep its added threads at every width?** `Ada --mapping "quarters 1234"` begins on shafts 1 2 1 4 at width 31, and 1 4 1 2 at 61. So a sample may not show the wider piece's pattern. README.md warns of this.
- **Should a failed save keep the old cloth?** If draft.svg is a folder, or a link that leads out of the folder, the run exits with 3, and the old cloth.svg has been deleted.
- **Should a narrower border be advised?** 62,100 A's at `-w 250000 --border 1000` are told to shorten the phrase, though `--border 4` works. NOTES.md allows this.

### What was tried
- 1,600 random runs, mixing all the options, against a separate model that tries every choice of added threads. The 783 that were woven had their directions, both pictures' yarn, size, heddles and yardage checked. All matched, except that a score exactly halfway between two tenths may go down (35.75% prints as 35.7%), which no rule forbids.
- Each of the 18 names on 12 phrases. Only the mark moved, a rejected one was refused, and naming the winner changed nothing.
- Four phrases of 42 to 104 letters against a full search. No mapping fell short by more than 0.3 points.
- About 50 odd phrases, with other scripts, joiners, emoji, markup and control characters, and about 35 odd command lines.
- Long and repetitive phrases, up to 131,000 letters and 250000 threads. None took over 7 s.
- Saving through links, six runs at once, killed runs and a full standard output.
- Both pictures, by eye in a browser. A bed-sized cloth.svg, 2001 by 2400, took about 20 s to open there.
