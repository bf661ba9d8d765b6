# A Name in the Coverlet

Hides a phrase in an overshot weave. The command maps each letter to one of four shafts, adds threads so that odd and even shafts alternate, mirrors and repeats the result, and derives the rows from that threading. It tries 18 letter mappings, rejects those that skip too far, and keeps the one with the clearest pattern, unless you name another.

Build it with `stet build`, and then:

    tmp/main "A Name in the Coverlet" --width 161
    tmp/main "Elizabeth" --width 121 --max-skip 5 --out coverlet/elizabeth
    tmp/main "Sarah" --width 337 --mapping "zigzag 1234"
    tmp/main "Margaret Ann 1952" --width 337 --border 12 --length 1200 --sett 24

| Option | Meaning |
|-|-|
| `-w`, `--width` | How many warp threads wide the cloth is, up to 250000. An odd number gives matching edges. |
| `--border` | Frames the piece in twill, with this many threads at each side and rows at each end, from 4 to 1000. They're part of the width and length, and the rest is the field, which holds the pattern. |
| `--length` | How many pattern rows long the piece is, from 2 to 250000, and at least twice the border plus 2. It's one less than the width by default. It never changes the threading, so pieces of different lengths can share a warp. |
| `--sett` | Threads per inch, and pattern rows per inch too, from 1 to 200. It adds the size, heddles and yarn to the directions. |
| `-s`, `--max-skip` | The most threads that the pattern yarn may skip. It's 9 by default. |
| `--mapping` | Weaves the mapping that you name in place of the clearest. |
| `-o`, `--out` | The folder for the pictures. It's `coverlet` by default. |

Letters and numerals of any script get threads, as all five in 二〇二七年 do. Spaces, punctuation, symbols and filler, such as the Arabic stretching stroke, get none. Pasted forms of A to Z and 0 to 9 are woven as they read: "Griﬃn Ⅷ" gives the same cloth as "Griffin VIII". Both pictures' titles keep each visible character as you typed it.

It prints how each mapping did and how to weave the chosen one, and saves two pictures:
- **draft.svg** is one repeat, with its threading, tie-up, rows and drawdown, and directions for the whole piece. Each letter stands above its thread. Added threads are hollow, red and marked `+`.
- **cloth.svg** is the whole piece, in indigo on cream.

The key, in print and in draft.svg, gives each shaft's letters from A to Z, and then the phrase's other letters and numerals: `Shaft 3: BCFHOX 1 5 2`.

It exits with 1 if every mapping, or the one that you named, was rejected, and says what width or limit to try, or to shorten a phrase that the widest cloth can't hold. It exits with 2 for a bad command line, such as a width over 250000, and with 3 if it couldn't write its output.

## Saving
A run replaces both pictures in its folder, and each keeps its permissions. If either is a folder, a symbolic link (even a broken one) or a file that you may not write, the run exits with 3, names it, prints nothing else and leaves both as they were. The folder itself may be a link.

A run that's cut short may leave a draft with no cloth, but never with another run's. The next run's cloth is then a new file, with the usual permissions.

## Naming a mapping
Use `--mapping` to look at a runner-up, or to weave several names from one key. Give one of the 18 names exactly as the list prints it, and in quotes, as in `--mapping "zigzag 1234"`. A name is `cycle`, `pairs`, `threes`, `quarters`, `zigzag` or `common`, then a space, and then `1234`, `1243` or `1324`. Any other is a bad command line, and the error lists all 18.

The 18 lines are printed as usual, with `<- chosen` on yours, however low its score. The key, the tables, the directions and both pictures are that mapping's, and so are the lines from `--border`, `--length` and `--sett`.

- If its line says that it's rejected, nothing is woven, no line is marked and your old pictures stay. You're told what that mapping needs, such as a larger `--width` or `--max-skip`.
- A name fixes each letter's shaft. The added threads are still chosen for the field's width and your skip limit, so a sample and a wider piece can differ in those. Compare their Shaft rows before you thread.

## Size, heddles and yarn
With `--sett`, the last command above adds these lines, in print and in draft.svg. They include the borders.

    Size on the loom: 14.0 by 50.0 in.
    Heddles on shafts 1 to 4: 86, 72, 83, 96.
    Warp: 337 threads of 91 in, 852 yd.
    Pattern yarn and tabby: 515 yd of each.

- The size is width by length, to the nearest tenth of an inch, with halves going up. The yarn is worked out from the unrounded size.
- Each thread takes one heddle.
- Yarn bends as it's woven, so it's allowed a tenth more than the cloth. A warp thread is 1.1 times the length, rounded up to whole inches, plus 36 inches for hems and loom waste.
- Each pattern row takes 1.1 times the width, and so does the tabby row after it.
- Totals are rounded up to whole yards of 36 inches. An amount that's exactly whole stays as it is.

The amounts are for one piece on a warp of its own, with nothing more for shrinkage or samples.

## Limits
- Only A to Z and 0 to 9 are respelled. So Arabic joined forms and half-width kana count as letters of their own, and may give another cloth than the usual spelling does.
- A conjunct such as क्ष्मी gets one thread.
- A long row of emoji can push a title off the page.
- In a shared folder with the sticky bit, a draft.svg that's someone else's can't be replaced, even if you may write it. That's found only after your own cloth.svg has been removed.

## What's proved
The proofs cover the steps from your phrase's letters to the planned piece, or to the advice if you're refused. Finding the letters, printing, drawing and saving are only tested. So is the code that hands each step your options and the last step's answer, except that it's proved never to pass on a draft that's over your skip limit, or under a name other than the one you gave. The proofs don't rule out a crash or running out of memory.

Each mapping is judged by a draft: a square of cloth as wide as the field, which is the warp between the borders. The four shafts form a ring, 1-2-3-4 and back to 1. A linking thread is one that's added between two letters that are both on odd shafts or both on even ones.

For any draft that's accepted:
- Odd and even shafts alternate across the whole field, at mirrors and repeats too.
- The field is exactly as wide as you asked, less both borders. It holds the phrase and its mirror image, and the rest repeats them out to both edges.
- A field of odd width reads the same from either edge, and so does an even one without its last thread.
- The phrase's threads, apart from those marked as added, are its letters: each once, in order, and on the shaft that the mapping gives it.
- The phrase gets one linking thread wherever it needs one, and two more added threads if all its letters are on one shaft or two neighboring ones. It gets no others.
- Each row leaves down the shafts of two neighboring threads, and lifts the other two. The first row goes by threads 1 and 2, the next by threads 2 and 3, and so on.
- The pattern yarn never skips more than your limit, on the face or the back. That's checked on every run, by a measure that's proved to give exactly the longest skip.

For the piece that's planned from a draft:
- Its warp is the draft's, whatever the length, between two borders of the size that you asked. Their threads are marked as added, and go on around the ring without turning back.
- Odd and even shafts alternate across the whole warp, borders included. If the field reads the same from either edge, so does the warp.
- No skip, in any row, is longer than the draft's longest.
- It has as many rows as you asked. At the default length, they follow from the whole warp as a draft's do. Which rows it has at other lengths is only tested.
- With a sett, each shaft gets exactly as many heddles as it has threads. The size and the yarn are exactly as described above, rounding included.

For any mapping that's rejected:
- If it's for the width, its line gives exactly the width that the phrase's threads, their mirror image and both borders take, and that's more than yours.
- If it's for a skip, no choice of shafts for its linking threads keeps to your limit, and its line gives the lowest limit that some choice would keep to. Adding more threads, or moving the added thread that a mirror turns on, isn't tried.

For the choice among mappings:
- Every mapping is tried, and each one that's accepted gets the score of its own draft.
- If you name none, the first with the highest score is chosen. None is chosen only if they were all rejected.
- If you name one, it's chosen with that same draft and score, unless it was rejected, and then none is. Naming the clearest gives the same draft as naming none.

For the advice, if you're refused:
- You're never advised to use a width over 250000.
- You're told to shorten the phrase exactly when every mapping, or the one that you named, needs more than that with your borders.
- Which width or limit you're told to try is only tested.

## Where "clearest" stops
Each mapping gets the shafts for its linking threads that score highest within your limit. Up to 12 letters, the search has room for every choice. A longer phrase may have too many, and then it follows the most promising, so it can fall a little short. "The quick brown fox jumps over the lazy dog, and runs home to the old coverlet" at width 401 gets 87.0%, where 87.1% is possible. That never causes a rejection.

## What's only tested
- Reading your options, finding the letters in what you typed, and the mappings' tables. That case is ignored is tried on every letter in Unicode, and which threads a character gets on every character. Pasted phrases are compared with their plain spellings, and phrases with filler with the same ones without it.
- The titles. Each assigned character in Unicode is tried, and mixes of awkward ones are read back from both pictures.
- The score's formula, against a model in whole numbers. That a higher score looks clearer was only judged by eye.
- That the search finds each mapping's clearest threading. This is compared with weaving every choice, on short phrases.
- That its time and memory keep in step with the phrase's length.
- The printed text and cloth.svg. A simulated weaver follows the directions, tabby rows included, and has to get sound cloth that matches the picture. Its phrases have spaces, punctuation, digits, accents and other alphabets. Letters that are read from right to left are marked so as to stay in their columns, but a terminal may ignore the marks, so go by draft.svg.
- draft.svg. Its threading, tie-up, rows, drawdown, directions, key, numbers and shaded mirrors are read back, and the sheet alone has to weave the printed cloth. The tests read both pictures' markup, so nothing checks their colors or that the text fits in your fonts.
- That your border and length reach the piece, and its printed lines. The threading and rows that they give are compared with a plan that's made a thread at a time, and then woven and compared with cloth.svg. The mapping lines have to be those of a square cloth as wide as the field.
- That a sett changes nothing else in the printed text, and that its lines are right for the threads and rows that you're told to use.
- That naming a mapping changes only the mark in the 18 printed lines, and that naming the clearest changes nothing in the text or the pictures. The simulated weaver and the plans by hand check named mappings too.
- That both keys have every thread's letter or numeral once, on its shaft.
- That following the advice gets you a cloth, and that it's for the mapping that you named, if any. It may take two tries: the advised width makes room for the phrase, but you may then be told to raise your skip limit.
- Saving. A draft is never left beside another run's cloth when two runs overlap, or when one is killed, loses power or meets a failing disk. Files of several modes, folders and links are tried in both pictures' places, and a run that's refused for one, or for a full disk, has to change no file.
