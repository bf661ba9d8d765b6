# Notes

## Open questions about the spec
None.

## Rules that must always hold
1. Odd and even shafts alternate across my whole warp, at mirrors, repeats and borders too.
2. I can trace every letter and numeral that's woven to its own thread, in order, and every other thread is marked as added.
3. The pattern yarn never skips more threads than my limit, on either side of the cloth. A border never makes a skip longer than the longest in a square cloth as wide as the field.
4. The warp is as wide as I asked, and holds my whole phrase and its mirror image.
5. The order of the rows follows from the threading.
6. I get the clearest mapping that wasn't rejected, and I'm refused only if they all were. If I name a mapping, I get that one and no other, however low its score, and I'm refused only if it was rejected. Naming one changes nothing in the 18 mapping lines but the `<- chosen` mark, and naming the one that I'd get anyway changes nothing in the text or the pictures.
7. If I weave what the draft says, I get the cloth in the picture.
8. My phrase gives the same printed text, threading and rows as its plain spelling, which has no filler, and has ordinary letters and digits for characters such as ﬃ, Ⅷ or Ａ.
9. Every letter or numeral that has a thread is in the key exactly once, on that thread's shaft, both in print and in draft.svg.
10. I'm never advised to use a width that the command won't take.
11. The length and sett never change the mapping lines or the threading, so pieces of different lengths can share one warp.
12. The heddle counts are exactly those of the threads that I'm told to thread.
13. A run that's refused because a picture is protected, a folder or a link changes no file. No run, even one that's cut short, leaves a draft beside another run's cloth.
14. The titles show each visible character as I typed it.

## Other rules
### The phrase
- A phrase is refused if it isn't UTF-8, or if nothing in it gets a thread.
- Filler is the Arabic stretching stroke U+0640, and the blanks U+115F, U+1160, U+3164 and U+FFA0.
- A letter or numeral is respelled if its Unicode compatibility form has only A to Z and 0 to 9, in either case and with or without accents. It's woven and labeled as that form, so ² is 2. The symbols ™ and Ⓐ get no thread, and nor does the apostrophe ʼ (U+02BC), but ß, Ø and the ʻokina (U+02BB) each get one.
- Any other character that Unicode counts as a number, such as 〇 or ፲, is labeled as typed. It gets no thread if its compatibility form has punctuation or a symbol, as ½ and ⑴ do.
- Threads, labels and the key go by Unicode's composed form, so the old kanji U+FA10 is woven and labeled as the modern 塚.
- Characters that Unicode joins into one, such as a numeral and the Thai ำ, share a thread. It goes by the first letter or numeral among them.
- A letter with an accent goes with its plain one, and digits go with A to J. Any other letter or numeral, such as Ø, Я or 〇, takes a place in the alphabet by its Unicode number. A Korean syllable goes with its first consonant.
- The titles keep filler, and leave out invisible direction marks and direction controls, with no space in their place. Any other control character counts as a space. A run of spaces becomes one, and those at either end are dropped.

### The cloth
- The two threads that are added when every letter is on one shaft, or on two neighboring ones, go after the last letter.
- A mirror turns on a single thread, which isn't doubled. So there's always a skip of at least 3.
- Whole repeats are centered in the field, and no selvedge threads are added.
- Going outward, a border steps around the ring 1-2-3-4 the way the field's outermost two threads were heading.
- A piece's rows are those that the chosen repeat and the border would give on a warp of one thread more than the length. If no whole repeat fits, half the field's rows, rounded down, come from the repeat's end, and the rest from its start.
- A very short piece may lack the row that has its mapping's longest skip, until a border adds that row.

### The directions
- The "Thread columns" and "Weave rows" lines cover the field alone. Each border has its own line, with its first four shafts from the left, or its first four rows. The tabby begins after the piece's first row, whether that's border or field.
- After A to Z, the key's other letters and numerals, accented ones included, come in order of first use, and are written as their threads are labeled. Labels that differ only invisibly, as by the non-joiner in a Persian name, count as one letter.
- The draft reads from left to right and from top to bottom, and its tie-up shows the shafts that rise. That goes for Hebrew and Arabic too, so the printed tables and both keys have an invisible left-to-right mark after each of their letters.
- The page of draft.svg has room for the whole key and every line of the directions, and draws one whole repeat however short the piece is.

### Refusals
- A mapping's line may give a needed width over 250000. The advice to shorten the phrase is given even where a narrower border would also do.
- A pipe or a device in a picture's place is refused, as a folder is. So is a picture in a folder that I may not write, or one whose permissions can't be kept. If both pictures are in the way, the error names draft.svg.
