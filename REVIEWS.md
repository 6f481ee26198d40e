# Reviews

## 2027-01-08, at 0f2f34f
I found no wrong answer, and one bug in speed.

### What I tried
- About 2,400 random requests and boards, on up to four kinds of part, against a separate model that
  tries every network in exact fractions. It compared the errors, ranking, verdicts, parts to buy,
  what each target gets, both lists with their spares, and the exit code. All agreed, and so did 150
  lists of 100 networks from stocks of up to 16 kinds.
- 1,500 runs with extreme numbers and counts, half of them boards. None panicked.
- Odd spellings of numbers, odd lines on a board, a byte order mark, text that isn't UTF-8, an empty
  stock, a folder, a full disk, both inputs on one pipe, and the program piped into itself.
- About 2,200 timed requests on eleven stocks of about 672 kinds, and a few dozen more on up to 2,500.

### Bug: a round target takes minutes if each value is stocked in several ratings
The stock is five decades of E96 in five power ratings, which is 480 values on 2,400 lines:

```sh
awk 'BEGIN { split("16 10 8 4 2", w)
  for (d = 1; d <= 5; d++) for (i = 0; i < 96; i++) for (j = 1; j <= 5; j++)
    printf "%.1f 1%% 100ppm 1/%dW x20\n", int(100 * 10 ^ (i / 96) + 0.5) * 10 ^ d / 100, w[j] }' > stock
respick stock --ratio 0.5
respick stock --ohms 10k --temp 25
```

**The right answer** comes in seconds. README.md gives 15 to 30 s for a stock of 2,500, and these are
everyday requests. On this same stock, `--ratio 0.66` takes 22 s, and `--ohms 10k` takes 14 s. With
only its 1/4W lines, the two requests above take 1.4 s and 0.9 s.

**The program** took 260 s for the first (216 s in another run) and 158 s for the second. It printed
nothing until then.

Smaller stocks show it too. These are seven decades of E24, at 1% and 100ppm:

| Ratings of each value | Lines | `--ohms 3141` | `--ratio 0.5` | `--ohms 10k --temp 25` |
|-|-|-|-|-|
| 1/10, 1/8, 1/4 and 1W | 672 | 1 s | 8.5 s | 7.5 s |
| Those, 1/16 and 1/2W | 1,008 | 2 s | 43 s | 32 s |

The times are from `stet build`, on four cores, with up to three other runs beside each.

### For the owner to decide
Each of these is documented or looks deliberate, but could hurt a user.

1. **Spares can be missing without a word.** With the stock `1k 1% 100ppm 1/4W x10`, the board
   `A --ohms 1k` and `--copies 10 --spares 20%`, the row is "10 of 1k 1%, leaving 0: A". There's no
   "To buy", and it exits with 0. Nothing says that both spares are missing. It's the open question
   in NOTES.md.
2. **A hot part is allowed its full rating.** With that stock,
   `--ohms 1k --load 14.5V --temp 155 --within 5%` meets the target, and "takes up to 215.171mW of its
   250mW". Many real parts are derated to nothing at 155 °C. README.md says that derating isn't
   modeled, but the report doesn't.
3. **An option that's repeated on the command line silently loses its first value.** With that
   stock, `--ohms 1k --load 100V --load 1mA` suggests a part that would take 10W at 100V. The heading
   does show only 1mA. On a board's line, a repeat is refused.
4. **A board may say to buy a part when the stock would do.** With `1k 1% 100ppm x1` and
   `1k 5% 100ppm x1`, the lines `A --ohms 1k --within 6%` and `B --ohms 1.05k --within 7%` leave B
   short, though the 5% part meets A. The ticket asked that no choice be revisited.
5. **The advice may not say what drift or rating to buy.** README.md's first example says "with a 2%
   part: 3.3k 2%". Its error holds only if the new part drifts no more than the old one, and it's
   only known to be safe with at least the same rating. The report says neither.
6. **A board with many short targets is slow.** Take the 672 values of test/large.sh, and two each of
   1, 10, 100 and 1k at `5% 300ppm 10W`. Then 100 lines of `--ohms 100 --within 10% --load 20V`, of
   which 98 are short, took 40 s. README.md gives this cost for each target.

## 2027-01-08, a second review, at f12737e
I found no wrong answer, and one more bug in speed and memory. The code hasn't changed since the
review above, so its bug and its six points still stand.

### What I tried
- Larger stocks than that review checked, against a separate model that tries every network in
  floats. I ran 651 requests on up to 90 kinds of part, with loads, totals and lists of up to 100,
  and compared the ranked errors, the best of each size and the part to buy. I also ran 313 boards of
  12 targets on up to 40 kinds, and compared each target's outcome, size and error. All agreed.
- About 6,200 timed requests and one-line boards, on mixed stocks of 100 to 750 kinds. None panicked
  or took over 7 s. Then shunts beside gigohms, ideal parts, parts measured one by one, evenly spaced
  values, a stock list of 500,000 lines for one part, and a board of 20,000 targets.
- Files reached through links, a FIFO and `<(…)`, odd file names, options before the file, a pipe
  that stalls for 35 s, closed input and output, the same content twice, and a file cut short.
- Odd spellings of `--copies` and `--spares`, and buying what "To buy" says and then planning again.

### Bug: `--parts 1` takes minutes and gigabytes on a catalog
The stock is seven decades of E192 in eight tolerances. That's 10,752 lines, which is far more than a
drawer holds, but a company's or a supplier's list could. No limit on its size is stated.

```sh
awk 'BEGIN { n = split("5 2 1 0.5 0.25 0.1 0.05 0.01", t)
  for (d = 0; d < 7; d++) for (i = 0; i < 192; i++) for (j = 1; j <= n; j++)
    printf "%.2f %s%% 25ppm 1/4W x20\n", int(100 * 10 ^ (i / 192) + 0.5) * 10 ^ d / 100, t[j] }' > stock
respick stock --ohms 3141 --parts 1
```

**The right answer** comes at once, since it's only the best few single parts. A board with the one
line `A --ohms 3141 --parts 1` finds the same best part, 3.16k 0.01%, in 0.1 s.

**The program** found that part too, but took 212 s and 11 GB.

| Tolerances kept | Lines | `--parts 1` | The same target on a board |
|-|-|-|-|
| 1 and 0.1% | 2,688 | 7.7 s, 722 MB | 0.03 s, 13 MB |
| Those, 0.5 and 0.25% | 5,376 | 41 s, 2.9 GB | 0.06 s, 13 MB |
| All eight | 10,752 | 212 s, 11 GB | 0.11 s, 19 MB |

### Another input for whoever fixes the first review's bug
A stock can be slow with only one rating for each value. On these 500 evenly spaced values,
`--ohms 100k` took 66 s, and `--ohms 3141` took 0.5 s. Few drawers look like this, so I don't count
it as a bug of its own.

```sh
awk 'BEGIN { for (i = 1; i <= 500; i++) print i * 100, "1% 100ppm 1/4W x10" }' > stock
```

That time and the table's are from `stet build`, with nothing else running.

### For the owner to decide
Each of these follows the documented rules, but could hurt a user.

1. **After you buy all of "To buy", the board can still be short.** Take `10k 1% 100ppm x5` and
   `2k 1% 100ppm x1`, and the lines `A --ohms 4k`, `B --ohms 1k` and `C --ohms 30k`. It says to buy
   one 2k and two 10k. Add those to the stock and run it again: A now takes both 2k parts, B is short,
   and it says to buy two more. The first report can still be built, but only if you kept it. This
   happened to 6 of 1,776 small random boards that had parts to buy.
2. **A part that has run out is never on "To buy".** With `10k 1% 100ppm x25` and
   `10k 0.1% 25ppm x0`, the line `A --ohms 10k --within 0.5%` gets "Nothing meets the target, even
   with more of these parts." One more of the listed 0.1% part would meet it.
3. **"No smaller network beats it with one part tightened" can be untrue as it's worded.** Take
   `10k 0.1% 25ppm x1`, `10k 5% 100ppm x1` and `4k7 1% 100ppm x4`, with
   `--ratio 0.5 --total 18k..20.2k`. It says that of four parts, at ±1.44994%. But with the 5% part
   in 1%, two parts give ±0.834199% and keep the total. NOTES.md leaves out a network that breaks a
   limit as it's stocked, but the report doesn't say so.
4. **"A tighter part from your stock wins" may credit the wrong thing.** With `1k 1% 100ppm x1` and
   `1k 5% 100ppm x1`, `--ohms 1k` says so of the 1% part against the two in parallel. Those lose
   because they make 500Ω, and the 5% part alone would beat them too.
5. **A range with three dots is read as another range.** `--total 10k...1M` is taken as 10k to .1M,
   which is 100k. Only the heading shows it.
6. **A line that's cut short inside its rating is read as an unrated part.** If
   `1k 1% 100ppm 125mW x1` ends at `125`, that's 125 parts with no power limit, and
   `--ohms 1k --load 100V` meets the target at 10W. The report does say "has no stated rating".
7. **A part's voltage limit isn't modeled, and nothing says so.** With `10M 1% 100ppm 1/4W x4`,
   `--ohms 10M --load 1500V` puts one part first, at "228.301mW of its 250mW". A usual 1/4W part is
   rated for about 250V. The spec only asks for power ratings.
