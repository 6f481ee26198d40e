# Reviews

## 2027-01-08, at 0f2f34f
I found no wrong answer, and one bug in speed.

### What I tried
- About 2,400 random requests and boards, on up to four kinds of part, against a separate model that
  tries every network in exact fractions. It compared the errors, ranking, verdicts, parts to buy,
  what each target gets, both lists with their spares, and the exit code. All agreed, and so did 150
  lists of 100 networks from stocks of up to 16 kinds.
- 1,500 runs with extreme numbers and counts, half of them boards. None panicked.
- Odd spellings of numbers, odd lines on a board, a byte order mark, text that isn't UTF-8, an empty
  stock, a folder, a full disk, both inputs on one pipe, and the program piped into itself.
- About 2,200 timed requests on eleven stocks of about 672 kinds, and a few dozen more on up to 2,500.

### Bug: a round target takes minutes if each value is stocked in several ratings
The stock is five decades of E96 in five power ratings, which is 480 values on 2,400 lines:

```sh
awk 'BEGIN { split("16 10 8 4 2", w)
  for (d = 1; d <= 5; d++) for (i = 0; i < 96; i++) for (j = 1; j <= 5; j++)
    printf "%.1f 1%% 100ppm 1/%dW x20\n", int(100 * 10 ^ (i / 96) + 0.5) * 10 ^ d / 100, w[j] }' > stock
respick stock --ratio 0.5
respick stock --ohms 10k --temp 25
```

**The right answer** comes in seconds. README.md gives 15 to 30 s for a stock of 2,500, and these are
everyday requests. On this same stock, `--ratio 0.66` takes 22 s, and `--ohms 10k` takes 14 s. With
only its 1/4W lines, the two requests above take 1.4 s and 0.9 s.

**The program** took 260 s for the first (216 s in another run) and 158 s for the second. It printed
nothing until then.

Smaller stocks show it too. These are seven decades of E24, at 1% and 100ppm:

| Ratings of each value | Lines | `--ohms 3141` | `--ratio 0.5` | `--ohms 10k --temp 25` |
|-|-|-|-|-|
| 1/10, 1/8, 1/4 and 1W | 672 | 1 s | 8.5 s | 7.5 s |
| Those, 1/16 and 1/2W | 1,008 | 2 s | 43 s | 32 s |

The times are from `stet build`, on four cores, with up to three other runs beside each.

### For the owner to decide
Each of these is documented or looks deliberate, but could hurt a user.

1. **Spares can be missing without a word.** With the stock `1k 1% 100ppm 1/4W x10`, the board
   `A --ohms 1k` and `--copies 10 --spares 20%`, the row is "10 of 1k 1%, leaving 0: A". There's no
   "To buy", and it exits with 0. Nothing says that both spares are missing. It's the open question
   in NOTES.md.
2. **A hot part is allowed its full rating.** With that stock,
   `--ohms 1k --load 14.5V --temp 155 --within 5%` meets the target, and "takes up to 215.171mW of its
   250mW". Many real parts are derated to nothing at 155 °C. README.md says that derating isn't
   modeled, but the report doesn't.
3. **An option that's repeated on the command line silently loses its first value.** With that
   stock, `--ohms 1k --load 100V --load 1mA` suggests a part that would take 10W at 100V. The heading
   does show only 1mA. On a board's line, a repeat is refused.
4. **A board may say to buy a part when the stock would do.** With `1k 1% 100ppm x1` and
   `1k 5% 100ppm x1`, the lines `A --ohms 1k --within 6%` and `B --ohms 1.05k --within 7%` leave B
   short, though the 5% part meets A. The ticket asked that no choice be revisited.
5. **The advice may not say what drift or rating to buy.** README.md's first example says "with a 2%
   part: 3.3k 2%". Its error holds only if the new part drifts no more than the old one, and it's
   only known to be safe with at least the same rating. The report says neither.
6. **A board with many short targets is slow.** Take the 672 values of test/large.sh, and two each of
   1, 10, 100 and 1k at `5% 300ppm 10W`. Then 100 lines of `--ohms 100 --within 10% --load 20V`, of
   which 98 are short, took 40 s. README.md gives this cost for each target.
