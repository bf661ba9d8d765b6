# Notes

## Open questions about the spec
None.

## Rules that must always hold
1. Odd and even shafts alternate across my whole warp, at mirrors and repeats too.
2. I can trace every letter and numeral that's woven to its own thread, in order, and every other thread is marked as added.
3. The pattern yarn never skips more threads than my limit, on either side of the cloth.
4. The warp is as wide as I asked, and holds my whole phrase and its mirror image.
5. The order of the rows follows from the threading.
6. If I name a mapping, I get that one and no other, however low its score, and I'm refused only if it was rejected. Otherwise I get the clearest mapping that wasn't rejected, and I'm refused only if they all were.
7. If I weave what the draft says, I get the cloth in the picture.
8. A phrase with characters such as ﬃ, Ⅷ or Ａ gives the same printed text, threading and rows as its plain spelling.
9. Every letter or numeral that has a thread is in the key exactly once, on that thread's shaft, both in print and in draft.svg.
10. I'm never advised to use a width that the command won't take.
11. The length and sett never change the mapping lines or the threading, so pieces of different lengths can share one warp.
12. A border never breaks the alternation or lengthens the longest skip.
13. The heddle counts are exactly those of the threads that I'm told to thread.
14. Naming a mapping changes nothing in the 18 mapping lines but the `<- chosen` mark.
15. Naming the mapping that I'd get anyway gives exactly the same text and pictures as naming none.
16. A run that's refused because a picture is protected, a folder or a link changes no file. No run, even one that's cut short, leaves a draft beside another run's cloth.
17. Filler never changes the cloth: the printed text, threading and rows are those of my phrase without it.
18. The titles show each visible character as I typed it.

## Other rules
- Spaces, punctuation, symbols and filler get no thread, and a phrase with nothing else is refused. Filler is the Arabic stretching stroke U+0640, and the blanks U+115F, U+1160, U+3164 and U+FFA0.
- A letter or numeral whose Unicode compatibility form has only A to Z and 0 to 9, in either case and with or without accents, is woven and labeled as that form: ﬃ as FFI, Ⅷ as VIII, Ａ as A and ² as 2. Nothing else is respelled, so ™, Ⓐ and ½ get no thread, and ß, Ø and the ʻokina (U+02BB) get one. The apostrophe ʼ (U+02BC) gets none.
- Any other character that Unicode counts as a number, such as 〇 or ፲, gets a thread and is labeled as typed, unless its compatibility form has punctuation or a symbol, as ½ and ⑴ do.
- The titles keep filler, and leave out invisible direction marks and direction controls, with no space in their place. Any other control character counts as a space. A run of spaces becomes one, and those at either end are dropped.
- Threads, labels and the key go by Unicode's composed form, so the old kanji U+FA10 is woven and labeled as the modern 塚.
- Characters that Unicode joins into one share a thread, which goes by the first letter or numeral among them. That covers a conjunct, and a numeral with a joining letter such as the Thai ำ.
- A phrase that isn't UTF-8 is refused.
- Case is ignored, and a letter with an accent goes with its plain one. Digits go with A to J. Any other letter or numeral, such as Ø, Я or 〇, takes a place in the alphabet by its Unicode number. A Korean syllable goes with its first consonant.
- A width is in warp threads. An even one can't be mirrored exactly, and has its extra thread on the right of the field.
- A width is 1 to 250000, a border 4 to 1000, a length 2 to 250000 and a sett 1 to 200. A length that's given is also at least twice the border, plus 2. Any other value is a bad command line: the error gives the limit, nothing else is printed and no file is touched.
- Every needed width includes both borders. A rejection may show one over 250000. If they all do, or the named mapping's does, the command exits with 1, and advises a shorter phrase, even where a narrower border would also do.
- A skip on the back counts, just as one on the face does.
- Clarity is a score that favors blocks of four threads or more, with all four blocks in even use. A phrase of over 12 letters may miss its very best threading.
- No extra threads are added to break up a long skip. The mapping is rejected.
- One thread is added between two letters that are both on odd shafts or both on even ones. Its shaft is chosen first to keep to the skip limit, and then for the highest score across the field. So it can change with the width.
- If a mapping puts every letter on one shaft, or on two neighboring ones, two threads are added after the last letter, to tie the pattern yarn down.
- A mirror turns on a single thread, which isn't doubled. So there's always a skip of at least 3.
- Whole repeats are centered, and the pattern carries on to each edge of the field. No selvedge threads are added.
- A border takes its threads from each side of the width, and they count as added. The rest are the field, which gets the threading, scores, skips and chosen mapping of a square cloth of its own width. That square's longest skip is the one in rule 12. A very short piece may lack the row that has it, until a border adds that row.
- Going outward, a border steps around the ring 1-2-3-4 the way the field's outermost two threads were heading.
- A length counts pattern rows, borders included, and is one less than the width by default. The rows are those that the chosen repeat and the border would give on a warp of one thread more than the length. If no whole repeat fits, half the field's rows, rounded down, come from the repeat's end, and the rest from its start.
- The "Thread columns" and "Weave rows" lines cover the field alone. Each border has its own line, with its first four shafts from the left, or its first four rows. The tabby begins after the piece's first row, whether that's border or field.
- A sett adds the size on the loom, the heddles and the yarn, all with borders included.
- cloth.svg shows the whole piece. draft.svg draws one whole repeat, however short the piece, and has the printed lines on borders, size, heddles and yarn within its page.
- A mapping is also rejected if the field can't hold its phrase and mirror image, or the borders leave no field.
- Of mappings with the same score, the first in the printed list wins, unless another is named.
- A mapping is named exactly as the list prints it. Any other name is a bad command line: the error lists the 18 names, nothing else is printed and no file is touched.
- If the named mapping is rejected, the 18 lines are printed with none marked, and the command exits with 1. The advice is for that mapping, whatever the others need.
- After its letters from A to Z, each line of the key has the phrase's other letters and numerals on that shaft, accented ones included. Each is written as its thread is labeled, after one space, in order of first use. Labels that differ only invisibly, as by the non-joiner in a Persian name, count as one letter. draft.svg has the same key, whole and within its page.
- The draft reads from left to right and from top to bottom, and its tie-up shows the shafts that rise. That goes for Hebrew and Arabic too, so the printed tables and both keys have an invisible left-to-right mark after each of their letters.
- A pipe or a device in a picture's place is refused, as a folder is. So is a picture in a folder that I may not write, or one whose permissions can't be kept. If both pictures are in the way, the error names draft.svg.
