# A Name in the Coverlet

This command hides a name, or any other phrase, in a weaving pattern. You give it the phrase and the width of your cloth. It prints directions for the loom, and saves pictures of the pattern and of the finished cloth.

The pattern is overshot, the weave of traditional coverlets, in which thick yarn makes figures on a plain ground. You'll need a few of a weaver's words:

- The **warp** is the set of threads that run the length of the cloth. Yarn is woven across them, one **row** at a time.
- A **shaft** is a frame that lifts some of those threads. The loom has four, and the **threading** says which shaft each thread is on.
- Rows of thick **pattern yarn** make the figures. After each comes a row of thin yarn, the **tabby**, which holds the cloth together. The tabby only does that if the threads go on odd and even shafts in turn.
- A **skip** is a stretch where the pattern yarn passes over or under several threads at once. Skips make the pattern, but long ones snag.
- A **mapping** gives each letter a shaft, and so turns your phrase into a threading.

The command tries 18 mappings. It rejects those that skip too far or don't fit your width, and keeps the one with the clearest pattern.

## Weaving a name
Build the command with `stet build`, and then run:

    tmp/main Ada --width 21

It prints:

    cycle 1234     clarity 22.6%, longest skip 5
    cycle 1243     clarity 23.1%, longest skip 3
    cycle 1324     clarity 22.6%, longest skip 5
    pairs 1234     clarity 22.6%, longest skip 5
    pairs 1243     clarity 22.6%, longest skip 5
    pairs 1324     clarity 23.1%, longest skip 3
    threes 1234    clarity 22.6%, longest skip 5
    threes 1243    clarity 22.6%, longest skip 5
    threes 1324    clarity 23.1%, longest skip 3
    quarters 1234  clarity 30.1%, longest skip 5  <- chosen
    quarters 1243  clarity 30.1%, longest skip 5
    quarters 1324  clarity 30.1%, longest skip 5
    zigzag 1234    clarity 22.6%, longest skip 5
    zigzag 1243    clarity 23.1%, longest skip 3
    zigzag 1324    clarity 22.6%, longest skip 5
    common 1234    clarity 22.6%, longest skip 5
    common 1243    clarity 23.1%, longest skip 3
    common 1324    clarity 22.6%, longest skip 5

    Shaft 1: ABCDEFG
    Shaft 2: HIJKLMN
    Shaft 3: OPQRSTU
    Shaft 4: VWXYZ

    Column  1  2  3  4  5  6  7  8  9  10  11  12
    Letter  A  +  D  +  A  +  +  +  A  +   D   +
    Shaft   1  4  1  2  1  2  3  2  1  2   1   4
    Row     D  D  A  A  A  B  B  A  A  A   D   D

    The phrase is in columns 1-7, and then mirrored. A + marks an added thread.
    Thread columns 9-12, then 1-12, then 1-5: 21 threads.
    Weave rows 9-12, then 1-12, then 1-4: 20 rows.
    Follow each row with one of thin yarn (tabby), lifting 1 and 3, then 2 and 4, in turn.
    Row A lifts 3 and 4, B lifts 1 and 4, C lifts 1 and 2, D lifts 2 and 3.

    Saved draft.svg and cloth.svg in coverlet

Read it from the top:

1. **The first 18 lines compare the mappings.** Clarity is a score that favors blocks of pattern that are four threads wide or more, with all four kinds of row in even use. Here `quarters 1234` is the first with the highest score, so it's chosen.
2. **The next four lines are that mapping's key.** It puts both A and D on shaft 1.
3. **The table is one repeat of the pattern,** with a column for each thread. The Shaft line is the threading. Columns 1, 3 and 5 spell ADA. The threads marked `+` were added: columns 2 and 4 keep odd and even shafts alternating, and columns 6 and 7 tie the pattern yarn down, since every letter here is on one shaft. After column 7, the threading runs backward, as in a mirror.
4. **The Row line is the order of the pattern rows,** which follows from the threading. Its A to D are the four kinds of row, and aren't letters of your phrase.
5. **The directions fill your width from that repeat.** Columns 9-12, then 1-12, then 1-5 put the 21 threads on shafts `1 2 1 4`, then `1 4 1 2 1 2 3 2 1 2 1 4`, then `1 4 1 2 1`. The rows are counted off in the same way. The first is number 9, which is an A, so you lift shafts 3 and 4 and pass the pattern yarn across. Then you lift 1 and 3 for the tabby, and go on to number 10.

The two pictures open in a web browser:
- **draft.svg** is the weaver's chart of one repeat, with directions for the whole piece. The threading is at the top, with each letter above its thread. Added threads are hollow, red and marked `+`. To its right is the tie-up, which shows the shafts to lift for each kind of row, and below that is the order of the rows. The large square, or drawdown, is the pattern that they weave.
- **cloth.svg** is the whole piece, in indigo on cream.

## Options
| Option | Meaning |
|-|-|
| `-w`, `--width` | How many warp threads wide the cloth is, from 1 to 250000. An odd number gives matching edges. |
| `--border` | Frames the piece in twill, a pattern of plain diagonals, with this many threads at each side and rows at each end, from 4 to 1000. They're part of the width and length, and the rest is the field, which holds the pattern. |
| `--length` | How many pattern rows long the piece is, from 2 to 250000, and at least twice the border plus 2. It's one less than the width by default. It never changes the threading, so pieces of different lengths can share a warp. |
| `--sett` | Threads per inch, and pattern rows per inch too, from 1 to 200. It adds the size, heddles and yarn to the directions. |
| `-s`, `--max-skip` | The most threads that the pattern yarn may skip. It's 9 by default. |
| `--mapping` | Weaves the mapping that you name in place of the clearest. |
| `-o`, `--out` | The folder for the pictures. It's `coverlet` by default. |

The command's exit code says how the run went:
- It exits with 1 if every mapping, or the one that you named, was rejected. It says what width or limit to try, or to shorten a phrase that the widest cloth can't hold.
- It exits with 2 for a bad command line, such as a width over 250000. It then prints only the error, and touches no file. If a width, border, length or sett is out of range, the error gives its limits.
- It exits with 3 if it couldn't write its output.

## What gets a thread
Letters and numerals of any script get threads, as all five in 二〇二七年 do, and case is ignored. Spaces, punctuation, symbols and filler, such as the Arabic stretching stroke, get none. Pasted forms of A to Z and 0 to 9 are woven as they read, so "Griﬃn Ⅷ" gives the same cloth as "Griffin VIII". Both pictures' titles keep each visible character as you typed it.

The key, in print and in draft.svg, gives each shaft's letters from A to Z, and then the phrase's other letters and numerals, as in `Shaft 3: BCFHOX 1 5 2`.

## Saving
A run replaces both pictures in its folder, and each keeps its permissions. If either is a folder, a symbolic link (even a broken one) or a file that you may not write, the run exits with 3, names it, prints nothing else and leaves both as they were. The folder itself may be a link.

A run that's cut short may leave a draft with no cloth, but never with another run's. The next run's cloth is then a new file, with the usual permissions.

## Naming a mapping
Use `--mapping` to look at a runner-up, or to weave several names from one key. Give one of the 18 names exactly as the list prints it, and in quotes, as in `--mapping "zigzag 1234"`. A name is `cycle`, `pairs`, `threes`, `quarters`, `zigzag` or `common`, then a space, and then `1234`, `1243` or `1324`. Any other is a bad command line, and the error lists all 18.

The 18 lines are printed as usual, with `<- chosen` on yours, however low its score. The key, the tables, the directions and both pictures are that mapping's, and so are the lines from `--border`, `--length` and `--sett`.

- If its line says that it's rejected, nothing is woven, no line is marked and your old pictures stay. You're told what that mapping needs, such as a larger `--width` or `--max-skip`.
- A name fixes each letter's shaft. The added threads are still chosen for the field's width and your skip limit, so a sample and a wider piece can differ in those. Compare their Shaft lines before you thread.

## Size, heddles and yarn
The sett is how many threads there are to an inch. Give one to learn how large the piece will be, and what it takes:

    tmp/main "Margaret Ann 1952" --width 337 --border 12 --length 1200 --sett 24

That adds these lines, in print and in draft.svg. They include the borders.

    Size on the loom: 14.0 by 50.0 in.
    Heddles on shafts 1 to 4: 86, 72, 83, 96.
    Warp: 337 threads of 91 in, 852 yd.
    Pattern yarn and tabby: 515 yd of each.

- The size is width by length, to the nearest tenth of an inch, with halves going up. The yarn is worked out from the unrounded size.
- Each thread takes one heddle, which is the eye that ties it to its shaft.
- Yarn bends as it's woven, so it's allowed a tenth more than the cloth. A warp thread is 1.1 times the length, rounded up to whole inches, plus 36 inches for hems and loom waste.
- Each pattern row takes 1.1 times the width, and so does the tabby row after it.
- Totals are rounded up to whole yards of 36 inches. An amount that's exactly whole stays as it is.

The amounts are for one piece on a warp of its own, with nothing more for shrinkage or samples.

## Limits
- Only A to Z and 0 to 9 are respelled. So Arabic joined forms and half-width kana count as letters of their own, and may give another cloth than the usual spelling does.
- A conjunct such as क्ष्मी gets one thread.
- A long row of emoji can push a title off the page.
- In a shared folder with the sticky bit, a draft.svg that's someone else's can't be replaced, even if you may write it. That's found only after your own cloth.svg has been removed.
- The search for the clearest threading can fall a little short on a long phrase. A thread that's added between two letters could go on either of two shafts, and each mapping gets the choices that score highest within your limit. Up to 12 letters, the search has room for every choice. A longer phrase may have too many, and then it follows the most promising. "The quick brown fox jumps over the lazy dog, and runs home to the old coverlet" at width 401 gets 87.0%, where 87.1% is possible. That never causes a rejection.

## What's proved, and what's only tested
**The planning of the cloth is mostly proved,** which means that the compiler has checked it for every input. Once your letters have been found, each gets its own thread, in order, and odd and even shafts alternate across the whole warp. Your skip limit is checked on every run, by a measure that's proved exact. A mapping is rejected only if it needs more width, or if it skips too far whichever shafts the threads between its letters go on.

**What you type and what you see are only tested,** which means that they've been tried on many inputs. That covers reading your options, finding the letters, printing, drawing and saving. The clarity score, the search for the clearest threading, and the rows of a piece whose length you choose are only tested too.

The code that hands each step your options and the last step's answer is also only tested, except that it's proved never to pass on a draft that's over your skip limit, or under a name other than the one you gave. The proofs don't rule out a crash or running out of memory.

### What's proved
These lists use four more terms:
- The **field** is the warp between the borders, or all of it if there are none.
- A **draft** is a square of cloth as wide as the field. Each mapping is judged by one, and your piece is planned from the one that's chosen.
- The **ring** is the four shafts in the order 1-2-3-4 and back to 1.
- A **linking thread** is one that's added between two letters that are both on odd shafts or both on even ones.

#### Any draft that's accepted
- **Alternation.** Odd and even shafts alternate across the whole field, at mirrors and repeats too.
- **Width.** The field is exactly as wide as you asked, less both borders. It holds the phrase and its mirror image, and the rest repeats them out to both edges.
- **Symmetry.** A field of odd width reads the same from either edge, and so does an even one without its last thread.
- **Letters.** The phrase's threads, apart from those marked as added, are its letters: each once, in order, and on the shaft that the mapping gives it.
- **Added threads.** The phrase gets one linking thread wherever it needs one, and two more added threads if all its letters are on one shaft or two neighboring ones. It gets no others.
- **Rows.** Each row leaves down the shafts of two neighboring threads, and lifts the other two. The first row goes by threads 1 and 2, the next by threads 2 and 3, and so on.
- **Skips.** The pattern yarn never skips more than your limit, on the face or the back. That's checked on every run, by a measure that's proved to give exactly the longest skip.

#### The piece that's planned from a draft
- **Warp.** Its warp is the draft's, whatever the length, between two borders of the size that you asked. Their threads are marked as added, and go on around the ring without turning back.
- **Alternation and symmetry.** Odd and even shafts alternate across the whole warp, borders included. If the field reads the same from either edge, so does the warp.
- **Skips.** No skip, in any row, is longer than the draft's longest.
- **Rows.** It has as many rows as you asked. At the default length, they follow from the whole warp as a draft's do.
- **Supplies.** With a sett, each shaft gets exactly as many heddles as it has threads. The size and the yarn are exactly as described above, rounding included.

#### The choice among mappings
- **Scores.** Every mapping is tried, and each one that's accepted gets the score of its own draft.
- **With no name.** The first with the highest score is chosen. None is chosen only if they were all rejected.
- **With a name.** That mapping is chosen with the same draft and score, unless it was rejected, and then none is. Naming the clearest gives the same draft as naming none.

#### Rejections and advice
- **Too wide.** A rejection for the width gives exactly the width that the phrase's threads, their mirror image and both borders take, and that's more than yours.
- **Too long a skip.** After a rejection for a skip, no choice of shafts for the linking threads keeps to your limit, and the number given is the lowest limit that some choice would keep to. Adding more threads, or moving the added thread that a mirror turns on, isn't tried.
- **Advice.** You're never advised to use a width over 250000. You're told to shorten the phrase exactly when every mapping, or the one that you named, needs more than that with your borders.

### What's only tested
#### What you type
- **Options and letters.** The tests cover reading your options, finding the letters and the mappings' tables. They try every letter in Unicode to see that case is ignored, and every character to see which threads it gets. They compare pasted phrases with their plain spellings, and phrases that have filler with the same ones without it.
- **Titles.** Each assigned character in Unicode is tried, and mixes of awkward ones are read back from both pictures.

#### The search
- **The score.** Its formula is compared with a model in whole numbers. That a higher score looks clearer was only judged by eye.
- **The clearest threading.** On short phrases, what the search finds is compared with weaving every choice.
- **Speed.** The tests check that the search's time and memory keep in step with the phrase's length.

#### What you see
- **The printed text and cloth.svg.** A simulated weaver follows the directions, tabby rows included, and has to get sound cloth that matches the picture. Its phrases have spaces, punctuation, digits, accents and other alphabets.
- **draft.svg.** Its threading, tie-up, rows, drawdown, directions, key, numbers and shaded mirrors are read back, and the sheet alone has to weave the printed cloth. The tests read both pictures' markup, so nothing checks their colors or that the text fits in your fonts.
- **The keys.** Both have to list every thread's letter or numeral once, on its shaft.
- **Right-to-left letters.** These are marked so as to stay in their columns. A terminal may ignore the marks, so go by draft.svg.

#### The other options
- **Border and length.** The threading and rows in the printed lines are compared with a plan that's made a thread at a time, and then woven and compared with cloth.svg. The mapping lines have to be those of a square cloth as wide as the field.
- **Sett.** It has to change nothing else in the printed text, and its lines have to be right for the threads and rows that you're told to use.
- **A named mapping.** It has to change only the mark in the 18 printed lines, and naming the clearest has to change nothing in the text or the pictures. The simulated weaver and the plans by hand check named mappings too.

#### When something goes wrong
- **Advice.** The width or limit that you're told to try has to get you a cloth, and has to be for the mapping that you named, if any. It may take two tries: the advised width makes room for the phrase, but you may then be told to raise your skip limit.
- **Saving.** A draft must never be left beside another run's cloth when two runs overlap, or when one is killed, loses power or meets a failing disk. Files of several modes, folders and links are tried in both pictures' places. A run that's refused for one of those, or for a full disk, has to change no file.
