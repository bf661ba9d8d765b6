# A Name in the Coverlet

Hides a phrase in an overshot weave. The command maps each letter to one of four shafts, adds threads so that odd and even shafts alternate, mirrors and repeats the result, and derives the rows from that threading. It tries 18 letter mappings, rejects those that skip too far, and keeps the one with the clearest pattern.

Build it with `stet build`, and then:

    tmp/main "A Name in the Coverlet" --width 161
    tmp/main "Elizabeth" --width 121 --max-skip 5 --out coverlet/elizabeth

| Option | Meaning |
|-|-|
| `-w`, `--width` | How many warp threads wide the cloth is. An odd number gives matching edges. |
| `-s`, `--max-skip` | The most threads that the pattern yarn may skip. It's 9 by default. |
| `-o`, `--out` | The folder for the pictures. It's `coverlet` by default. |

It prints how each mapping did and how to weave the winner, and saves two pictures:
- **draft.svg** is one repeat, with its threading, tie-up, rows and drawdown, and directions for the full width. Each letter stands above its thread. Added threads are hollow, red and marked `+`.
- **cloth.svg** is a square of the finished cloth, in indigo on cream.

It exits with 1 if every mapping was rejected, and says what width or limit to try. It exits with 2 for a bad command line, and with 3 if it couldn't write its output.

## What's proved
For any draft that's accepted:
- Odd and even shafts alternate across the whole warp, at mirrors and repeats too.
- The warp is exactly as wide as you asked. It holds the phrase and its mirror image, and the rest repeats them.
- The phrase's threads, apart from those marked as added, are its letters: each once, in order, and on the shaft that the mapping gives it.
- Each row leaves down the shafts of two neighboring threads, taken in order, and lifts the other two.
- The pattern yarn never skips more than your limit, on the face or the back. That's checked on every run, by a measure that's proved not to miss a skip.

The chosen mapping has the highest clarity score of those that weren't rejected, and one is always chosen if there is one.

## Where "clearest" stops
Each mapping is scored on one threading, so the winner is the clearest of at most 18 drafts, and not of every way to thread your phrase. The search that chooses the added threads' shafts counts bold blocks and how many of the four are used. It doesn't see how evenly they're used, which the score does, so it can miss by a lot. "Charles Baker" at width 241 gets 55.7% from common 1243, threaded 343414143432121. The same mapping threaded 323414143432121 would score 80.3%, with the same longest skip of 7.

## What's only tested
- Finding the letters in what you typed, the mappings' tables, and the clarity score itself.
- That a mapping is rejected for its skips only if no choice of shafts for its added threads could save it. This is compared with trying every choice, on short phrases.
- The printed text, the pictures and saving them. A simulated weaver follows the printed directions, and has to get sound cloth that matches cloth.svg. draft.svg is read back and compared with the same text.
