# Notes

## Open questions about the spec
- **What is a width measured in?** Here it's warp threads, and the cloth has exactly that many.
- **Can an even width be mirrored?** Not exactly, since its two middle threads would share a shaft. Alternation wins, and the right edge has one thread more than the left.
- **Does a skip on the back count?** Here it does, since it snags just as one on the face does.
- **What makes a pattern clear?** Here it's bold blocks, with all four of them in even use.

## Rules that must always hold
1. Odd and even shafts alternate across my whole warp, at mirrors and repeats too.
2. I can trace every letter of my phrase to its thread, in order, and every other thread is marked as added.
3. The pattern yarn never skips more threads than my limit, on either side of the cloth.
4. The warp is as wide as I asked, and holds my whole phrase and its mirror image.
5. The order of the rows follows from the threading.
6. I get the clearest mapping that wasn't rejected, and I'm refused only if they all were.
7. If I weave what the draft says, I get the cloth in the picture.
